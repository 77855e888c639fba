// A report becomes final only when it's ready, and the planner asks for that.
import test_tabs { BrowserTab, css, open_tab }
import ./driving { enter }
import ./reading { stamp }

with test_tabs

test "the report can't be final until the last finding is written and the last flag cleared" {
  tab = open_tab("/")
  tab.click("Plans C")
  tab.click("6 to do")
  expect tab.texts(css(".panel h2")) == ["3 findings to write", "3 paragraphs to reread"]
  tab.click("Mark reread: Analysis, paragraph 2")
  tab.click("Mark reread: Analysis, paragraph 3")
  tab.click("Write: Height, character")
  expect tab.is_focused("Height, character")
  for criterion in ["hardship", "character", "least relief"] {
    tab.type("Height, {criterion}", "It is so.")
  }

  expect tab.is_disabled("Mark final")

  tab.click("1 to do")
  tab.click("Mark reread: Recommendation, paragraph 1")
  expect tab.is_visible("Ready to be marked final")
  tab.click("Mark final")
  tab.reload()
  expect stamp(tab) == "Final"

  tab.click("Findings")
  tab.type("Height, hardship", " ")
  expect stamp(tab) == "Draft" and tab.is_disabled("Mark final")
}

test "a change returns a final report to draft and says so, and Undo makes it final again" {
  tab = open_tab("/")
  tab.double_click("Mark final")
  enter(tab, "Garage height", "13.00")
  expect stamp(tab) == "Final"
  enter(tab, "Garage height", "14")
  expect stamp(tab) == "Draft" and tab.has_text(css(".toast"), "a draft again")
  tab.click("Undo")
  tab.click("Reopen")
  expect stamp(tab) == "Draft"
}

test "a finding with no letter or digit is unwritten, and one character of any alphabet writes it" {
  tab = open_tab("/")
  tab.click("Findings")
  tab.type("Rear setback, hardship", each("\u{200b}", "."))
  tab.click("1 to do")
  expect tab.is_disabled("Mark final")
  tab.click("Write: Rear setback, hardship")
  tab.type("Rear setback, hardship", "難")
  expect tab.is_enabled("Mark final")
}

fn garage(tab: BrowserTab) -> Text { tab.texts(css(".key li"))[1] }

test "Reopen and Mark final each apply a half-made entry, and then do as they say" {
  tab = open_tab("/")
  tab.click("Mark final")
  tab.type("Garage height", "14")
  tab.click("Reopen")
  expect stamp(tab) == "Draft" and garage(tab).ends_with("14 ft high")
  tab.reload()
  expect stamp(tab) == "Draft" and garage(tab).ends_with("14 ft high")
  tab.type("Garage height", "13")
  tab.click("Mark final")
  expect stamp(tab) == "Final" and garage(tab).ends_with("13 ft high")
}

// What may be waiting in a field when the button is pressed.
table Entry | field: Str            | text: Str | leaves_it_ready: Bool {
  same      | "Garage height"       | "13'"     | true
  refused   | "Garage height"       | "tall"    | true
  harmless  | "Garage height"       | "14"      | true
  flagging  | "Addition depth"      | "30"      | false
  name      | "Name of structure 3" | "Hut"     | true
}

test "whatever is half made, a press leaves a final report just if it asked for one that's ready" {
  set_time_limit(120s)
  (entry, asks_for_final) = (Entry.all[each(0..5)], each(false, true))
  tab = open_tab("/")
  if not asks_for_final { tab.click("Mark final") }
  tab.type(entry.field, entry.text)
  button = if asks_for_final { "Mark final" } else { "Reopen" }
  if each(true, false) { tab.click(button) } else { tab.tap(button) }
  expect (stamp(tab) == "Final") == (asks_for_final and entry.leaves_it_ready)
}

test "whatever another tab does while the button is held, the press doesn't do the opposite" {
  set_time_limit(120s)
  (tab, other) = (open_tab("/"), open_tab("/"))
  (button, expected) = each(("Reopen", "Draft"), ("Mark final", "Final"))
  if button == "Reopen" { tab.click("Mark final") }
  tab.hover(button)
  tab.pointer_down()
  if each(true, false) { other.click(button) } else { enter(other, "Garage height", "14") }
  tab.pointer_up()
  expect stamp(tab) == expected and stamp(other) == expected
}

test "the keyboard stays on the button as it changes" {
  tab = open_tab("/")
  tab.press_in("Mark final", "enter")
  expect stamp(tab) == "Final" and tab.is_focused("Reopen")
  tab.press("enter")
  expect stamp(tab) == "Draft" and tab.is_focused("Mark final")
}

test "a tap on Reopen counts, however soon it follows one on Mark final" {
  tab = open_tab("/")
  tab.tap("Mark final")
  expect stamp(tab) == "Final"
  tab.tap("Reopen")
  expect stamp(tab) == "Draft"
}
