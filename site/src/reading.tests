// What the page tests read back from the page. The steps that they take are in driving.tests.
import test_tabs { BrowserTab, css, role }
import ./rules/paper { Frame }

// This is "Draft" or "Final".
pub fn stamp(tab: BrowserTab) -> Text {
  [only] = tab.texts(css(".stamp")) else panic("a report has one stamp")
  only
}

pub fn headings(tab: BrowserTab) -> List<Text> { tab.texts(css(".sheet h2")) }

pub fn clauses(tab: BrowserTab, chapter: Int) -> List<Text> {
  tab.texts(css(".sheet section:nth-of-type({chapter}) .clause > p"))
}

// Returns the numbers of the clauses that are flagged, such as "3.2".
pub fn flagged_clauses(tab: BrowserTab) -> List<Text> {
  tab.texts(css(".clause:has(.flagged) .clause-number"))
}

pub fn flagged_in(tab: BrowserTab, chapter: Int) -> List<Text> {
  flagged_clauses(tab).filter(it => it.starts_with("{chapter}."))
}

pub fn flagged_words(tab: BrowserTab) -> List<Text> { tab.texts(css(".sheet .flagged")) }

pub fn table_rows(tab: BrowserTab) -> List<Text> {
  cells = tab.texts(css(".compliance tbody td"))
  List.filled_by(cells.size / 6, row => cells[row * 6..row * 6 + 6].join(" | "))
}

pub fn rows_of(tab: BrowserTab, title: Str) -> List<Text> {
  table_rows(tab).filter(it => it.starts_with(title))
}

pub fn first_row(tab: BrowserTab, title: Str) -> Text { rows_of(tab, title)[0] }

// Measures a rectangle on the drawing of Quince Lane, whose lot is 64 feet wide. Returns its left,
// right, front and rear in feet.
pub fn ground_of(tab: BrowserTab, selector: Str) -> List<F64> {
  (lot, rect) = (frame_of(tab, ".lot"), frame_of(tab, selector))
  (left, rear) = (rect.x - lot.x, lot.y + lot.height - rect.y)
  edges = [left, left + rect.width, rear - rect.height, rear]
  edges.map(it => (it * 6400.0 / lot.width).round() / 100.0)
}

fn frame_of(tab: BrowserTab, selector: Str) -> Frame {
  sizes = ["x", "y", "width", "height"].filter_map(
    name => tab.attribute(css(".plan {selector}"), name)?.to_float()
  )
  Frame { x: sizes[0], y: sizes[1], width: sizes[2], height: sizes[3] }
}

pub const limit_fields = ["min front", "min side", "min rear", "max height"]

pub fn limits_of(tab: BrowserTab, owner: Str) -> List<Text> {
  limit_fields.map(field => tab.value("{owner} {field}"))
}

pub fn listed_cases(tab: BrowserTab) -> List<Text> {
  tab.click("Cases")
  titles = tab.texts(role(:menuitemradio))
  tab.press("escape")
  titles
}
