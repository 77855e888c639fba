// Putting the report's sections in order.
import extra/sortable { Sortable }
import ../desk

pub view Outline() {
  <details>
    <summary>"Order of sections"</summary>
    <Sortable
      items={desk.report.writing.sections}
      id={section => section.id}
      name={section => section.title}
      label="Sections"
      on.move={desk.rewrite(it => value.apply(edit it.sections, section => section.id))}
    >
      view row(section) { {section.title} }
    </Sortable>
  </details>
}
