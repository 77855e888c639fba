// All that's left to do before the report can be final.
import icons { Icon }
import ../desk
import ../navigation
import ../preview/prose_view { Prose }
import ../rules/paragraph { Paragraph }
import ./attached_flag { AttachedFlag }
import ./paragraph_editor { Flag }
import ./survey_flag { SurveyFlag }

// Answering a survey's flag or rereading a paragraph removes the button that has the focus. Those
// two sections have a `tabindex`, so that they take the focus and a screen reader keeps its place.
// The other two have no button that removes its own row.
pub view ReviewPanel() {
  if desk.left_to_do == 0 {
    <div class="empty">
      <Icon name={icons.stamp}/>
      if desk.report.is_final {
        <h2>"This report is final"</h2>
        <p>"Any change returns it to draft."</p>
      } else {
        <h2>"Ready to be marked final"</h2>
        <p>"Every needed finding is written, and nothing is flagged."</p>
      }
    </div>
  }
  if not desk.departures.is_empty() {
    <section class="group" tabindex="-1">
      <h2>"{desk.departures.size.with_noun("structure", "structures")} to check"</h2>
      for departure in desk.departures key departure.entered.handle {
        <div class="slip">
          <header><b>{departure.entered.name}</b></header>
          <SurveyFlag departure={departure}/>
        </div>
      }
    </section>
  }
  if not desk.attachments.is_empty() {
    <section class="group">
      <h2>{desk.attachments.size.with_noun("attached structure", "attached structures")}</h2>
      for attachment in desk.attachments key attachment.accessory.handle {
        <AttachedFlag attachment={attachment}/>
      }
    </section>
  }
  if not desk.unwritten.is_empty() {
    <section class="group">
      <h2>"{desk.unwritten.size.with_noun("finding", "findings")} to write"</h2>
      for paragraph in desk.unwritten {
        <button class="link" on.click={navigation.go_to(paragraph)}>
          "Write: {desk.report.writing.label(paragraph)}"
        </button>
      }
    </section>
  }
  if not desk.flagged.is_empty() {
    <section class="group" tabindex="-1">
      <h2>"{desk.flagged.size.with_noun("paragraph", "paragraphs")} to reread"</h2>
      for paragraph in desk.flagged { <ToReread paragraph={paragraph}/> }
    </section>
  }
}

view ToReread(paragraph: Paragraph) {
  label = desk.report.writing.label(paragraph)

  <div class="slip">
    <header>
      <b>{label}</b>
      <button class="ghost small" aria-label="Edit {label}" on.click={navigation.go_to(paragraph)}>
        <Icon name={icons.pencil}/>"Edit"
      </button>
    </header>
    <p class="words"><Prose text={paragraph.text} now={desk.now}/></p>
    <Flag paragraph={paragraph} label={label}/>
  </div>
}
