import test_tabs { css, open_tab }
import ../driving { build, enter }
import ../reading { clauses, first_row, flagged_words, ground_of, stamp, table_rows }

with test_tabs

test "one measurement moves the text, the table and the drawing together" {
  tab = open_tab("/")
  enter(tab, "Addition depth", "25.01")
  expect clauses(tab, 3)[1].contains("24 ft by 25.01 ft and stand 24.99 ft from the rear line")
  expect table_rows(tab)[3].ends_with("24.99 ft | 0.01 ft short | Variance needed")
  expect tab.texts(css(".dimension.rear text")) == ["24.99 ft"]
  expect ground_of(tab, ".hatch.new") == [11.0, 35.0, 85.0, 85.01]

  enter(tab, "Addition depth", "25")
  expect table_rows(tab)[3].ends_with("25 ft | — | Complies")
  expect tab.count(css(".plan .hatch.new")) == 0
}

test "each field sets its own measurement" {
  tab = open_tab("/")
  enter(tab, "Addition width", "20")
  enter(tab, "Addition from left", "12")
  tab.press_in("Addition from front", "up")
  tab.press_in("Addition height", "down")
  expect ground_of(tab, ".structure.added") == [12.0, 32.0, 61.0, 92.5]
  expect tab.texts(css(".key li"))[3].ends_with("15 ft high")
  enter(tab, "Lot width", "70")
  enter(tab, "Lot depth", "90")
  expect tab.texts(css(".overall text")) == ["70 ft", "90 ft"]
  expect tab.is_visible("This runs 2.5 ft over the rear lot line. Check the measurements.")
}

test "an entry that's too fine, out of range or no number changes nothing" {
  tab = open_tab("/")
  enter(tab, "Addition depth", each("25.004", "0", "-3", "10001", "deep", ""))
  tab.focus("Lot width")
  expect tab.value("Addition depth") == "31.5" and tab.is_disabled("Undo")
  expect tab.has_text(css(".toast"), "Addition depth wasn't changed.")
}

test "structures are added, renamed, demolished and deleted" {
  tab = open_tab("/")
  enter(tab, "Name of a new structure", "Porch")
  enter(tab, "Porch from front", "12")
  expect table_rows(tab)[0].ends_with("12 ft | 8 ft short | Variance needed")
  tab.click("Delete Porch")
  tab.type("House status", "To be removed")
  expect table_rows(tab)[..2].all(row => row.ends_with("Complies"))
  enter(tab, "Name of structure 4", "Wing")
  expect tab.value("Wing width") == "24" and clauses(tab, 3)[1].contains("24 ft by 31.5 ft")
}

test "the largest and the smallest lots are still judged exactly" {
  tab = open_tab("/")
  for field in ["Lot width", "Lot depth", "House width", "House depth"] {
    enter(tab, field, "10000")
  }

  enter(tab, "Addition from left", "5.49")
  expect first_row(tab, "Lot coverage").ends_with("100% | 100.01% | 70.01% over | Variance needed")
  for field in ["Lot width", "Lot depth"] { enter(tab, field, "0.01") }
  expect first_row(tab, "Lot coverage").contains("| 100,000,000,315,000% |")
}

test "a change of status flags the paragraph that cites the structure, and a new name doesn't" {
  tab = open_tab("/")
  tab.type("House status", "To be removed")
  expect flagged_words(tab).any(it => it.starts_with("The house has stood"))
  tab.click("3 to do")
  expect tab.texts(css(".flag li")).count(it => it == "House, status: Existing → To be removed")
    == 1

  tab.click("Plans")
  tab.type("House status", "Existing")
  expect tab.count(css(".flagged")) == 0
  enter(tab, "Name of structure 1", "Cottage")
  expect tab.count(css(".flagged")) == 0 and tab.is_enabled("Mark final")
}

test "Plans explains the kinds, and a structure starts as Principal" {
  tab = open_tab("/")
  expect tab.has_text(css(".panel"), "Accessory is a detached garage or shed. Porch is an open")
  enter(tab, "Name of a new structure", "Deck")
  expect tab.value("Deck kind") == "principal"
}

test "a change of kind in later plans goes in the record of revisions, and in the key" {
  tab = open_tab("/")
  tab.click("Plans B")
  tab.type("Addition kind", "Porch")
  expect tab.has_text(
    css(".sheet"),
    "Addition depth 31.5 ft → 27 ft. Addition kind Principal → Porch.",
  )
  expect tab.texts(css(".key li"))[3].starts_with("Addition, porch, new")
}

test "a deleted structure that's entered again under its name mends what cited it" {
  tab = open_tab("/")
  tab.click("Delete Shed")
  expect flagged_words(tab).size == 4
  expect flagged_words(tab).count(it => it.contains("[no figure @shed.area]")) == 1
  build(tab, "Accessory", "Shed", ["10", "8", "9"], ["52", "74"])
  tab.type("Shed status", "To be removed")
  expect clauses(tab, 6)[3].contains("Removing the shed gives back 80 sq ft,")
  expect flagged_words(tab) == []
  tab.click("Mark final")
  expect stamp(tab) == "Final"
}
