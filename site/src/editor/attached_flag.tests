import test_tabs { BrowserTab, css, open_tab }
import ../driving { build, enter }

with test_tabs

const flag: Text =
  "Garage is attached to Mudroom once the project is built, so it can't be Accessory. "
    + "Make it Principal, or leave a gap."

// The mudroom runs from the house's wall to the garage's.
fn with_mudroom() -> BrowserTab {
  tab = open_tab("/")
  build(tab, "Principal", "Mudroom", ["6.5", "10", "10"], ["35.5", "46"])
  tab
}

test "a garage that's joined to the house is flagged, and keeps the report from being final" {
  tab = with_mudroom()
  expect tab.texts(css(".slip:has([aria-label='Garage kind']) .flag")) == [flag]
  expect tab.count(css(".flag")) == 1
  tab.click(css(".to-do"))
  for label in ["hardship", "character", "least relief", "condition 1"] {
    tab.click("Mark reread: Lot coverage, {label}")
  }

  tab.click("Mark reread: Analysis, paragraph 3")
  expect tab.texts(css(".flag")) == [flag]
  expect tab.is_visible("1 to do") and tab.is_disabled("Mark final")
}

test "the flag goes with a gap, or once the garage is Principal or to be removed" {
  tab = with_mudroom()
  expect tab.count(css(".attached")) == 1
  match each("gap", "kind", "status") {
    "gap" => enter(tab, "Mudroom width", "6.49")
    "kind" => tab.type("Garage kind", "Principal")
    else => tab.type("Garage status", "To be removed")
  }

  expect tab.count(css(".attached")) == 0
}

test "the flag names each Principal structure that the garage touches" {
  tab = open_tab("/")
  for (left, touched) in [("35", "House and Addition"), ("35.5", "House")] {
    enter(tab, "Garage from left", left)
    expect tab.texts(css(".attached")) == [flag.replace("Mudroom", touched)]
  }

  enter(tab, "Garage from left", "35.51")
  expect tab.count(css(".attached")) == 0
}
