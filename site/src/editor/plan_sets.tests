import test_tabs { css, open_tab }
import ../driving { enter }
import ../reading { clauses, flagged_clauses, headings }

with test_tabs

test "revised plans do what their notice says" {
  tab = open_tab("/")
  expect tab.is_visible("Leaves 7 paragraphs to reread. Sets aside the lot coverage findings.")
  tab.click("Apply plans B")
  expect flagged_clauses(tab) == ["3.2", "3.3", "5.2", "5.3", "5.4", "5.5", "6.1"]
  expect tab.has_text(
    css(".later"),
    "Leaves 3 paragraphs to reread. Sets aside the rear setback findings. Opens the height findings.",
  )
  tab.click("Apply plans C")
  expect headings(tab)[4..6] == ["5 Findings: Height", "6 Recommendation"]
  tab.click("Plans A")
  expect tab.count(css(".flagged")) == 0
}

test "a new revision is recorded with what it changed, and can be withdrawn" {
  tab = open_tab("/")
  tab.click("Plans C")
  tab.click("New revision")
  tab.type("Note on these plans", "Resurveyed.")
  enter(tab, "Lot width", "63.9")
  tab.click("Delete Shed")
  expect clauses(tab, 7)[3]
    == "Plans D, on which this report rests. Resurveyed. Lot width 64 ft → 63.9 ft. Shed dropped from the plans."
  tab.click("Withdraw")
  expect clauses(tab, 7).size == 3 and tab.value("Lot width") == "64"
}

test "a double click withdraws one set of plans" {
  tab = open_tab("/")
  tab.click("Plans C")
  tab.double_click("Withdraw")
  expect tab.texts(css(".plan-sets .segmented button")) == ["A", "B"]
}

test "a change of status and an added structure go in the record of revisions" {
  tab = open_tab("/")
  tab.click("Plans C")
  tab.click("New revision")
  tab.type("Garage status", "To be removed")
  enter(tab, "Name of a new structure", "Deck")
  expect clauses(tab, headings(tab).size).last()
    == "Plans D, on which this report rests. Garage now marked to be removed. Deck added to the plans."
}

test "a half-made entry goes to the plans that it was typed in, when others are chosen" {
  tab = open_tab("/")
  tab.type("Addition depth", "24")
  tab.click("Plans B")
  expect tab.value("Addition depth") == "27"
  expect clauses(tab, headings(tab).size)[1].ends_with("Addition depth 24 ft → 27 ft.")
  tab.click("Plans A")
  expect tab.value("Addition depth") == "24"
}
