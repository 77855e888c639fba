// The findings and conditions for each variance, and those that have been set aside.
import icons { Icon }
import ../desk
import ../navigation
import ../rules/code { Standard }
import ../rules/compliance
import ../rules/readiness
import ../rules/wording
import ./paragraph_editor { ParagraphEditor }

pub view FindingsPanel() {
  needed = compliance.standards_with(desk.site, :variance)

  for standard in needed { <Findings standard={standard}/> }
  if needed.is_empty() {
    <p class="empty">"These plans need no variance, so there's nothing to argue."</p>
  }
  for standard in readiness.set_aside(desk.site, desk.report.writing) {
    <SetAside standard={standard}/>
  }
}

view Findings(standard: Standard) {
  missing = readiness.unwritten(desk.site, desk.report.writing, standard).size

  <section class="group">
    <header>
      <h2>{standard.title}</h2>
      if missing == 0 {
        <span class="badge success">"Written"</span>
      } else {
        <span class="badge danger">"{missing} to write"</span>
      }
    </header>
    <p class="hint">{wording.breach(desk.site, standard)}</p>
    for paragraph in desk.report.writing.findings(standard) {
      <h3>{paragraph.place.heading()}</h3>
      <ParagraphEditor paragraph={paragraph}/>
    }
    <h3>"Conditions of approval"</h3>
    for paragraph in desk.report.writing.at(:condition(standard)) {
      <ParagraphEditor paragraph={paragraph}/>
    }
    <button
      class="ghost small"
      aria-label="Add a condition to {standard.title}"
      on.click={navigation.focus(desk.add_paragraph(:condition(standard)))}
    >
      <Icon name={icons.plus}/>"Condition"
    </button>
  </section>
}

view SetAside(standard: Standard) {
  <section class="group set-aside">
    <header><h2>{standard.title}</h2><span class="badge">"Set aside"</span></header>
    <p class="hint">
      "These plans don't need this variance. Your words are kept as you left them, and return if the breach does."
    </p>
    for paragraph in desk.report.writing.about(standard) {
      <p class="kept-words"><b>"{paragraph.place.heading()}. "</b>{paragraph.as_last_read()}</p>
    }
  </section>
}
