import test_tabs { css, open_tab }
import ../driving { enter }
import ../reading { clauses, limit_fields, limits_of, table_rows }

with test_tabs

test "another district brings its own limits and verdicts" {
  tab = open_tab("/")
  tab.click("Code")
  tab.click("Zone the lot M-1 Millrace")
  tab.click("Delete R-1 Village")
  expect table_rows(tab).all(row => row.ends_with("Complies"))
  expect clauses(tab, 1) == ["The lot is zoned M-1 Millrace. The project needs no variance."]
}

test "a double click deletes one district" {
  tab = open_tab("/")
  tab.click("Code")
  tab.double_click("Delete R-2 Orchard")
  expect tab.is_visible("Zone the lot M-1 Millrace")
}

test "a new district can have every limit amended" {
  tab = open_tab("/")
  tab.click("Code")
  tab.click("Add district")
  enter(tab, "Name of district 4", "H")
  for at, limit in ["min front", "min side", "min rear", "max height", "max coverage"] {
    enter(tab, "H {limit}", "1{at}.5")
  }

  enter(tab, "H max coverage", "101")
  tab.click("Zone the lot H")

  // The house and the addition both break the left setback and the height, so each has two rows.
  expect tab.texts(css(".compliance td:nth-child(2)")) == [
    "min 10.5 ft", "min 11.5 ft", "min 11.5 ft", "min 11.5 ft", "min 12.5 ft", "max 13.5 ft",
    "max 13.5 ft", "min 40 ft", "min 3 ft", "min 3 ft", "min 5 ft", "max 15 ft", "max 14.5%",
  ]
  expect tab.count(css(".hatch.height")) == 2 and tab.count(css(".hatch.height.new")) == 1
}

test "each kind has four limits of its own, which are saved" {
  tab = open_tab("/")
  tab.click("Code")
  expect limits_of(tab, "R-1 Village accessory") == ["40", "3", "5", "15"]
  expect limits_of(tab, "R-1 Village porch") == ["14", "5", "15", "12"]
  for at, field in limit_fields {
    enter(tab, "R-1 Village accessory {field}", "5{at}")
    enter(tab, "R-1 Village porch {field}", "6{at}")
  }

  tab.reload()
  tab.click("Code")
  expect limits_of(tab, "R-1 Village") == ["20", "8", "25", "30"]
  expect limits_of(tab, "R-1 Village accessory") == ["50", "51", "52", "53"]
  expect limits_of(tab, "R-1 Village porch") == ["60", "61", "62", "63"]
}
