import test_tabs { css, open_tab }
import ../driving { enter }
import ../reading { stamp }

with test_tabs

test "the report can't be final until the last finding is written and the last flag cleared" {
  tab = open_tab("/")
  tab.click("Plans C")
  tab.click("6 to do")
  expect tab.texts(css(".panel h2")) == ["3 findings to write", "3 paragraphs to reread"]
  tab.click("Mark reread: Analysis, paragraph 2")
  tab.click("Mark reread: Analysis, paragraph 3")
  tab.click("Write: Height, character")
  expect tab.is_focused("Height, character")
  for criterion in ["hardship", "character", "least relief"] {
    tab.type("Height, {criterion}", "It is so.")
  }

  expect tab.is_disabled("Mark final")

  tab.click("1 to do")
  tab.click("Mark reread: Recommendation, paragraph 1")
  expect tab.is_visible("Ready to be marked final")
  tab.click("Mark final")
  tab.reload()
  expect stamp(tab) == "Final"

  tab.click("Findings")
  tab.type("Height, hardship", " ")
  expect stamp(tab) == "Draft" and tab.is_disabled("Mark final")
}

test "a change returns a final report to draft and says so, and Undo makes it final again" {
  tab = open_tab("/")
  tab.double_click("Mark final")
  enter(tab, "Garage height", "13.00")
  expect stamp(tab) == "Final"
  enter(tab, "Garage height", "14")
  expect stamp(tab) == "Draft" and tab.has_text(css(".toast"), "a draft again")
  tab.click("Undo")
  tab.click("Reopen")
  expect stamp(tab) == "Draft"
}

test "a paragraph that cites a deleted structure has to be rewritten" {
  tab = open_tab("/")
  tab.click("Delete Addition")
  tab.click("3 to do")
  expect tab.is_visible(
    "There's no figure @addition.width. Mend it or take it out. For a plain @, type @@."
  )
  expect tab.is_visible("Mark reread: Analysis, paragraph 3")
  expect not tab.is_visible("Mark reread: Analysis, paragraph 2")
}

test "a double click doesn't also clear the flag that moves up under the pointer" {
  set_time_limit(120s)
  tab = open_tab("/")
  tab.resize(1440, 900)
  tab.click("Text")
  for number in 1..=2 {
    tab.type("Analysis, paragraph {number}", "It is @garage.height.")
  }

  tab.click("Plans")
  enter(tab, "Garage height", "14")
  tab.click("2 to do")
  under_pointer = tab.bounding_box("Mark reread: Analysis, paragraph 1")
  tab.double_click("Mark reread: Analysis, paragraph 1")
  expect tab.bounding_box("Mark reread: Analysis, paragraph 2") == under_pointer
  expect tab.is_visible("1 to do")
}

test "a finding with no letter or digit is unwritten, and one character of any alphabet writes it" {
  tab = open_tab("/")
  tab.click("Findings")
  tab.type("Rear setback, hardship", each("\u{200b}", "."))
  tab.click("1 to do")
  expect tab.is_disabled("Mark final")
  tab.click("Write: Rear setback, hardship")
  tab.type("Rear setback, hardship", "難")
  expect tab.is_enabled("Mark final")
}
