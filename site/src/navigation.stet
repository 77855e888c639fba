// Which part of the editor is in view.
import ./rules/paragraph { Paragraph }

pub table Panel | label: Str {
  case          | "Case"
  plans         | "Plans"
  code          | "Code"
  text          | "Text"
  findings      | "Findings"
  review        | "Review"
}

pub var panel = Panel.plans
pub var followed: Int? = none

// This only matters on a screen that's too narrow for both the editor and the report.
pub var shows_report = false

pub fn show(chosen: Panel) {
  @panel = chosen
  @followed = none
  @shows_report = false
}

pub fn show_report() { @shows_report = true }

// The report keeps the paragraph that's being edited in view.
pub fn follow(id: Int) {
  @followed = id
  Window.scroll_into_view("clause-{id}")
}

pub fn reveal_drawing() { Window.scroll_into_view("drawing") }

pub fn focus(id: Int) { Window.focus("field-{id}") }

pub fn go_to(paragraph: Paragraph) {
  show(if paragraph.place is :section(_) { :text } else { :findings })
  focus(paragraph.id)
}
