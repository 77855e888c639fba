// The report's sections, and the planner's paragraphs in them.
import icons { Icon }
import ../desk
import ../navigation
import ./paragraph_editor { ParagraphEditor }

pub view TextPanel() {
  <p class="hint">
    "Type "
    <kbd>"@"</kbd>
    " to cite a figure, and it will follow every revision. Click a paragraph in the report to edit it."
  </p>
  for section in desk.report.writing.sections {
    if section.kind == :findings { continue }
    <section class="group">
      <h2>{section.title}</h2>
      for paragraph in desk.report.writing.at(:section(section.id)) {
        <ParagraphEditor paragraph={paragraph}/>
      }
      <button
        class="ghost small"
        aria-label="Add a paragraph to {section.title}"
        on.click={navigation.focus(desk.add_paragraph(:section(section.id)))}
      >
        <Icon name={icons.plus}/>"Paragraph"
      </button>
    </section>
  }
}
