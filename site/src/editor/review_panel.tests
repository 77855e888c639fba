import test_tabs { css, open_tab }
import ../driving { enter }
import ../reading { first_row, flagged_clauses }

with test_tabs

test "a paragraph that cites a deleted structure has to be rewritten" {
  tab = open_tab("/")
  tab.click("Delete Addition")
  tab.click("3 to do")
  expect tab.is_visible(
    "There's no figure @addition.width. Mend it or take it out. For a plain @, type @@."
  )
  expect tab.is_visible("Mark reread: Analysis, paragraph 3")
  expect not tab.is_visible("Mark reread: Analysis, paragraph 2")
}

test "a double click doesn't also clear the flag that moves up under the pointer" {
  set_time_limit(120s)
  tab = open_tab("/")
  tab.resize(1440, 900)
  tab.click("Text")
  for number in 1..=2 {
    tab.type("Analysis, paragraph {number}", "It is @garage.height.")
  }

  tab.click("Plans")
  enter(tab, "Garage height", "14")
  tab.click("2 to do")
  under_pointer = tab.bounding_box("Mark reread: Analysis, paragraph 1")
  tab.double_click("Mark reread: Analysis, paragraph 1")
  expect tab.bounding_box("Mark reread: Analysis, paragraph 2") == under_pointer
  expect tab.is_visible("1 to do")
}

test "the focus stays in its section when an answer removes its row" {
  tab = open_tab("/")
  tab.click("Plans B")
  for name in ["House", "Garage"] { enter(tab, "{name} height", "14") }
  tab.click(css(".to-do"))
  (answer, heading) = each(
    ("Survey corrected: House", "1 structure to check"),
    ("Mark reread: Analysis, paragraph 2", "6 paragraphs to reread"),
  )
  tab.press_in(answer, "enter")
  expect tab.texts(css(".panel section:focus h2")) == [heading]
}

// Selects a paragraph's flag in Review.
fn flag_of(label: Str) -> Text { ".flag:has([aria-label='Mark reread: {label}'])" }

test "a flag says so when a figure has changed by too little to show" {
  tab = open_tab("/")
  enter(tab, "Addition depth", "31.49")
  expect first_row(tab, "Lot coverage")
    == "Lot coverage | max 30% | 21.4% | 31% | 1% over | Variance needed"
  tab.click(css(".to-do"))
  expect tab.texts(css("{flag_of("Analysis, paragraph 3")} li")) == [
    "Ground covered, proposed: 2,182 sq ft → 2,181.76 sq ft",
    "Lot coverage, proposed: still shown as 31%, but from changed measurements",
  ]
}

test "the flag of a typed-out measurement lists a deleted structure's figures, until Undo" {
  tab = open_tab("/")
  tab.click("Text")
  tab.type("Analysis, paragraph 1", "A 6 ft fence.")
  tab.click("Plans")
  tab.click("Delete Garage")
  tab.click(css(".to-do"))
  tab.click("23 figures changed")
  changes = tab.texts(css("{flag_of("Analysis, paragraph 1")} li"))
  expect changes.size == 23 and changes.has("@garage.height: 13 ft → not in the plans")
  tab.click("Undo")
  expect flagged_clauses(tab) == [] and tab.is_visible("Ready to be marked final")
}
