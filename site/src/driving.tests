// The steps that the page tests share. What they read back is in reading.tests.
import json
import test_tabs { BrowserTab, css, open_tab, role }
import ./rules/plans { Plans }
import ./rules/samples

// Opens the page at a new case with these plans. `zoned` is the position of a sample district.
pub fn open_plans(plans: Plans, zoned: Size) -> BrowserTab {
  var cabinet = samples.in_cabinet()
  cabinet.add_blank()
  cabinet.report().facts.zoned = zoned
  cabinet.report().facts.plans() = plans
  tab = open_tab("/")
  tab.store(:unsent, "cabinet", json.encode(cabinet))
  tab
}

pub fn choose_from_cases(tab: BrowserTab, item: Str) {
  tab.click("Cases")
  tab.click(item)
}

pub fn open_case_file(tab: BrowserTab, text: Str) {
  tab.click(role(:tab, "Case"))
  tab.add_file("case.json", "application/json", text.bytes)
  tab.type(css("input[type=file]"), "case.json")
}

pub fn enter(tab: BrowserTab, field: Str, text: Str) {
  tab.type(field, text)
  tab.press("enter")
}

// Types at the caret, where `tab.type` would replace the whole text.
pub fn type_on(tab: BrowserTab, text: Str) {
  for key in text.chars {
    tab.press(if key == ' ' { "space" } else { "{key}" })
  }
}

// Goes to another browser tab and back. Chromium then sends a field these events, though it's still
// the page's focused element. `tab.hide` alone sends none of them.
pub fn look_away(tab: BrowserTab, field: Str) {
  for event in ["change", "blur", "focusout"] { tab.fire_event(field, event) }
  tab.hide()
  tab.show()
  for event in ["focus", "focusin"] { tab.fire_event(field, event) }
}

pub fn move_structure(tab: BrowserTab, name: Str, left: Str, front: Str) {
  enter(tab, "{name} from left", left)
  enter(tab, "{name} from front", front)
}

// Adds a New structure. `size` is the width, depth and height, and `corner` is from the left and
// front lines.
pub fn build(tab: BrowserTab, kind: Str, name: Str, size: [Str], corner: [Str]) {
  enter(tab, "Name of a new structure", name)
  for at, field in ["width", "depth", "height"] { enter(tab, "{name} {field}", size[at]) }
  move_structure(tab, name, corner[0], corner[1])
  tab.type("{name} kind", kind)
}

// Holds Quince Lane's garage and shed to the same standards as its house.
pub fn as_principal(tab: BrowserTab) {
  for name in ["Garage", "Shed"] { tab.type("{name} kind", "Principal") }
}
