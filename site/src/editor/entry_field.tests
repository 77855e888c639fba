// When an entry ends, and what happens to it until then.
import test_tabs { css, open_tab }
import ../reading { enter, look_away, rows_of, type_on }

with test_tabs

test "a look at another tab in the middle of an entry changes nothing" {
  (before, after) = each(("25'", `3"`), ("25 ft ", "3 in"), ("25.", "25"), ("25'-", "3"))
  tab = open_tab("/")
  tab.type("Addition depth", before)
  look_away(tab, "Addition depth")
  expect tab.value("Addition depth") == before
  type_on(tab, after)
  tab.press("enter")
  expect tab.value("Addition depth") == "25.25" and tab.count(css(".toast")) == 0
  expect rows_of(tab, "Rear")
    == ["Rear setback | min 25 ft | 50 ft | 24.75 ft | 0.25 ft short | Variance needed"]
  tab.click("Undo")
  expect tab.value("Addition depth") == "31.5" and tab.is_disabled("Undo")
}

test "after an arrow key, the figure that the field began with can be entered again" {
  tab = open_tab("/")
  tab.type("Addition depth", "24")
  tab.press("up")
  tab.type("Addition depth", "31.5")
  if each(true, false) { tab.press("enter") } else { tab.click("Lot width") }
  expect rows_of(tab, "Rear")
    == ["Rear setback | min 25 ft | 50 ft | 18.5 ft | 6.5 ft short | Variance needed"]
  expect tab.count(css(".flagged, .flag")) == 0
  tab.reload()
  expect tab.value("Addition depth") == "31.5"
}

test "an entry after an arrow key reaches the coverage limit, and a final report" {
  tab = open_tab("/")
  tab.click("Code")
  tab.type("R-1 Village max coverage", "34")
  tab.press("up")
  enter(tab, "R-1 Village max coverage", "30")
  expect rows_of(tab, "Lot coverage")
    == ["Lot coverage | max 30% | 21.4% | 31% | 1% over | Variance needed"]

  tab.click("Plans")
  tab.type("Garage height", "15")
  tab.press("down")
  enter(tab, "Garage height", "13")
  tab.click("Mark final")
  expect tab.texts(css(".stamp")) == ["Final"]
  expect tab.texts(css(".key li"))[1].ends_with("13 ft high")
}
