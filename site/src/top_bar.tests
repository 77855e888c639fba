// A report becomes final only when the planner asks for that.
import test_tabs { BrowserTab, css, open_tab }
import ./driving { enter }
import ./reading { stamp }

with test_tabs

fn garage(tab: BrowserTab) -> Text { tab.texts(css(".key li"))[1] }

test "Reopen and Mark final each apply a half-made entry, and then do as they say" {
  tab = open_tab("/")
  tab.click("Mark final")
  tab.type("Garage height", "14")
  tab.click("Reopen")
  expect stamp(tab) == "Draft" and garage(tab).ends_with("14 ft high")
  tab.reload()
  expect stamp(tab) == "Draft" and garage(tab).ends_with("14 ft high")
  tab.type("Garage height", "13")
  tab.click("Mark final")
  expect stamp(tab) == "Final" and garage(tab).ends_with("13 ft high")
}

// What may be waiting in a field when the button is pressed.
table Entry | field: Str            | text: Str | leaves_it_ready: Bool {
  same      | "Garage height"       | "13'"     | true
  refused   | "Garage height"       | "tall"    | true
  harmless  | "Garage height"       | "14"      | true
  flagging  | "Addition depth"      | "30"      | false
  name      | "Name of structure 3" | "Hut"     | true
}

test "whatever is half made, a press leaves a final report just if it asked for one that's ready" {
  set_time_limit(120s)
  (entry, asks_for_final) = (Entry.all[each(0..5)], each(false, true))
  tab = open_tab("/")
  if not asks_for_final { tab.click("Mark final") }
  tab.type(entry.field, entry.text)
  button = if asks_for_final { "Mark final" } else { "Reopen" }
  if each(true, false) { tab.click(button) } else { tab.tap(button) }
  expect (stamp(tab) == "Final") == (asks_for_final and entry.leaves_it_ready)
}

test "whatever another tab does while the button is held, the press doesn't do the opposite" {
  set_time_limit(120s)
  (tab, other) = (open_tab("/"), open_tab("/"))
  (button, expected) = each(("Reopen", "Draft"), ("Mark final", "Final"))
  if button == "Reopen" { tab.click("Mark final") }
  tab.hover(button)
  tab.pointer_down()
  if each(true, false) { other.click(button) } else { enter(other, "Garage height", "14") }
  tab.pointer_up()
  expect stamp(tab) == expected and stamp(other) == expected
}

test "the keyboard stays on the button as it changes" {
  tab = open_tab("/")
  tab.press_in("Mark final", "enter")
  expect stamp(tab) == "Final" and tab.is_focused("Reopen")
  tab.press("enter")
  expect stamp(tab) == "Draft" and tab.is_focused("Mark final")
}
