// Helpers for the page tests, most of which read the report back.
import json
import test_tabs { BrowserTab, css, open_tab }
import ./rules/drawing { Frame }
import ./rules/plans { Plans }
import ./rules/samples

// Opens the page at a new case with these plans. `zoned` is the position of a sample district.
pub fn open_plans(plans: Plans, zoned: Size) -> BrowserTab {
  var cabinet = samples.in_cabinet()
  cabinet.add_blank()
  cabinet.report().facts.zoned = zoned
  cabinet.report().facts.plans() = plans
  tab = open_tab("/")
  tab.store(:unsent, "cabinet", json.encode(cabinet))
  tab
}

pub fn headings(tab: BrowserTab) -> List<Text> { tab.texts(css(".sheet h2")) }

pub fn clauses(tab: BrowserTab, chapter: Int) -> List<Text> {
  tab.texts(css(".sheet section:nth-of-type({chapter}) .clause > p"))
}

pub fn table_rows(tab: BrowserTab) -> List<Text> {
  cells = tab.texts(css(".compliance tbody td"))
  List.filled_by(cells.size / 6, row => cells[row * 6..row * 6 + 6].join(" | "))
}

pub fn rows_of(tab: BrowserTab, title: Str) -> List<Text> {
  table_rows(tab).filter(it => it.starts_with(title))
}

// Measures a rectangle on the drawing of Quince Lane, whose lot is 64 feet wide. Returns its left,
// right, front and rear in feet.
pub fn ground_of(tab: BrowserTab, selector: Str) -> List<F64> {
  (lot, rect) = (frame_of(tab, ".lot"), frame_of(tab, selector))
  (left, rear) = (rect.x - lot.x, lot.y + lot.height - rect.y)
  edges = [left, left + rect.width, rear - rect.height, rear]
  edges.map(it => (it * 6400.0 / lot.width).round() / 100.0)
}

fn frame_of(tab: BrowserTab, selector: Str) -> Frame {
  sizes = ["x", "y", "width", "height"].filter_map(
    name => tab.attribute(css(".plan {selector}"), name)?.to_float()
  )
  Frame { x: sizes[0], y: sizes[1], width: sizes[2], height: sizes[3] }
}

pub fn enter(tab: BrowserTab, field: Str, text: Str) {
  tab.type(field, text)
  tab.press("enter")
}

// Types at the caret, where `tab.type` would replace the whole text.
pub fn type_on(tab: BrowserTab, text: Str) {
  for key in text.chars {
    tab.press(if key == ' ' { "space" } else { "{key}" })
  }
}

// Goes to another browser tab and back. Chromium then sends a field these events, though it's still
// the page's focused element. `tab.hide` alone sends none of them.
pub fn look_away(tab: BrowserTab, field: Str) {
  for event in ["change", "blur", "focusout"] { tab.fire_event(field, event) }
  tab.hide()
  tab.show()
  for event in ["focus", "focusin"] { tab.fire_event(field, event) }
}

pub const limit_fields = ["min front", "min side", "min rear", "max height"]

pub fn limits_of(tab: BrowserTab, owner: Str) -> List<Text> {
  limit_fields.map(field => tab.value("{owner} {field}"))
}

pub fn move(tab: BrowserTab, name: Str, left: Str, front: Str) {
  enter(tab, "{name} from left", left)
  enter(tab, "{name} from front", front)
}

pub fn add(tab: BrowserTab, name: Str, width: Str, depth: Str, height: Str) {
  enter(tab, "Name of a new structure", name)
  enter(tab, "{name} width", width)
  enter(tab, "{name} depth", depth)
  enter(tab, "{name} height", height)
}

// Holds Quince Lane's garage and shed to the same standards as its house.
pub fn as_principal(tab: BrowserTab) {
  for name in ["Garage", "Shed"] { tab.type("{name} kind", "Principal") }
}
