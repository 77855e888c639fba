// Inches that aren't a whole number of hundredths are still judged exactly.
import test_tabs { css, open_tab }
import ./driving { enter, move_structure }
import ./reading { clauses, first_row, stamp }

with test_tabs

test "the text, the table and the drawing show a third decimal, and the field keeps its inches" {
  tab = open_tab("/")
  enter(tab, "Addition depth", each(`25'-4"`, "304 in"))
  tab.reload()
  expect tab.value("Addition depth") == `25'4"`
  expect first_row(tab, "Rear setback")
    == "Rear setback | min 25 ft | 50 ft | 24.667 ft | 0.333 ft short | Variance needed"
  expect clauses(tab, 3)[1].contains("24 ft by 25.333 ft and stand 24.667 ft from the rear line")
  expect clauses(tab, 5)[0].ends_with("adds 8 sq ft of building in the required yard.")
  expect tab.texts(css(".dimension.rear text")) == ["24.667 ft"]
}

test "inches that add up to the limit comply" {
  // In hundredths these would be 60.67, 24.67 and 110.33, and leave 24.99.
  tab = open_tab("/")
  enter(tab, "Addition from front", `60'8"`)
  enter(tab, "Addition depth", `24'8"`)
  enter(tab, "Lot depth", `110'4"`)
  expect first_row(tab, "Rear setback").ends_with("| 25 ft | — | Complies")
}

test "a shortfall of less than a hundredth needs a variance, and shows" {
  // In hundredths this would be 24.33, and leave just 25.
  tab = open_tab("/")
  enter(tab, "Addition from front", "60.67")
  enter(tab, "Addition depth", `24'4"`)
  expect first_row(tab, "Rear setback").ends_with("| 24.997 ft | 0.003 ft short | Variance needed")
  expect tab.count(css(".plan .hatch.new")) == 1
}

test "a limit in inches is met by the same inches, and not by the hundredth below" {
  tab = open_tab("/")
  enter(tab, "Addition depth", `31'5"`)
  tab.click("Code")
  enter(tab, "R-1 Village min rear", `18'7"`)
  expect first_row(tab, "Rear setback")
    == "Rear setback | min 18.583 ft | 50 ft | 18.583 ft | — | Complies"
  tab.click("Plans")
  enter(tab, "Addition depth", "31.42")
  expect first_row(tab, "Rear setback").ends_with("| 18.58 ft | 0.003 ft short | Variance needed")
}

test "a garage that meets the house in inches is attached" {
  tab = open_tab("/")
  enter(tab, "House from left", `5'4"`)
  enter(tab, "House width", `30'4"`)
  (left, count) = each((`35'8"`, 1), ("35.67", 0))
  move_structure(tab, "Garage", left, "30")
  tab.click(css(".to-do"))
  expect tab.texts(css(".panel h2")).count(it => it == "1 attached structure") == count
}

test "the least change flags what cites it, and the same inches again don't" {
  tab = open_tab("/")
  enter(tab, "House from left", `5'7"`)
  tab.click(css(".to-do"))
  tab.click("Mark reread: Existing breaches, paragraph 1")
  tab.click("Mark final")
  tab.click("Plans")
  enter(tab, "House from left", "67 in")
  expect stamp(tab) == "Final"
  enter(tab, "House from left", "5.58")
  expect stamp(tab) == "Draft" and tab.count(css(".sheet .flagged")) == 1
}

test "the table's note says that lengths are rounded, only while one is" {
  tab = open_tab("/")
  (panel, field) =
    each(("Plans", "Lot width"), ("Plans", "Shed height"), ("Code", "R-1 Village min side"))
  tab.click(panel)
  enter(tab, field, `60'3"`)
  expect clauses(tab, 2)[1] == "Compliance table. Lengths are exact, and coverage is rounded up."
  enter(tab, field, `60'4"`)
  expect clauses(tab, 2)[1].contains("judged exactly, and shown to the nearest thousandth")
}

test "a new structure starts on a hundredth of a foot, whatever the lot" {
  tab = open_tab("/")
  enter(tab, "Lot width", `64'1"`)
  enter(tab, "Lot depth", "110.01")
  enter(tab, "Name of a new structure", "Deck")
  expect ["from left", "from front", "width"].map(it => tab.value("Deck {it}"))
    == ["27.04", "50", "10"]
}

test "the largest lengths in inches are still judged exactly" {
  tab = open_tab("/")
  for field in ["Lot width", "Lot depth"] { enter(tab, field, `0'1"`) }
  move_structure(tab, "Addition", `9999'11"`, `9999'11"`)
  for field in ["House width", "House depth", "Addition width", "Addition depth"] {
    enter(tab, field, `9999'11"`)
  }

  expect first_row(tab, "Rear setback")
    .ends_with("| −19,999.75 ft | 20,024.75 ft short | Variance needed")
}
