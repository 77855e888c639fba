import test_tabs { BrowserTab, css, open_tab }
import ../driving { enter }
import ../reading { clauses, headings }

with test_tabs

test "a section is added, named and deleted, and the numbers follow" {
  tab = open_tab("/")
  tab.click("Text")
  tab.click("Add section")
  enter(tab, "Title of New section", "Public comment")
  enter(tab, "Title of Public comment", " ")
  tab.type("Public comment, paragraph 1", "Two letters came.")
  expect headings(tab)[4..6] == ["5 Public comment", "6 Findings: Rear setback"]
  tab.click("Delete Analysis")
  expect headings(tab)[3] == "4 Public comment" and clauses(tab, 4) == ["Two letters came."]
}

fn reorder(tab: BrowserTab, name: Str, arrow: Str) {
  tab.press_in(css("li > button[aria-label*='{name}']"), "space")
  tab.press(arrow)
  tab.press("space")
}

test "a paragraph moves to the next section, and a section down the report" {
  set_time_limit(120s)
  tab = open_tab("/")
  tab.resize(1440, 900)
  tab.click("Text")
  reorder(tab, "Analysis, paragraph 1", "down")
  expect clauses(tab, 3)[1].starts_with("The lot is 64 ft")
  reorder(tab, "Analysis, paragraph 2", "right")
  expect clauses(tab, 3).size == 2 and clauses(tab, 4)[2].starts_with("The lot is 64 ft")
  tab.click("Order of sections")
  reorder(tab, "Request", "down")
  expect headings(tab)[..2] == ["1 Site and compliance", "2 Request"]
}
