import test_tabs { BrowserTab, css, open_tab }
import ../reading { clauses, enter, rows_of }

with test_tabs

fn flags(tab: BrowserTab) -> List<Text> { tab.texts(css(".flag li")) }

test "a garage that's raised in later plans is flagged, and keeps the report from being final" {
  tab = open_tab("/")
  tab.click("New revision")
  enter(tab, "Garage height", "35")
  expect tab.is_disabled("Mark final")
  expect flags(tab) == ["Garage height 13 ft → 35 ft"]
  tab.reload()
  tab.click("1 to do")
  expect flags(tab) == ["Garage height 13 ft → 35 ft"] and tab.is_disabled("Mark final")

  tab.click("Plans A")
  expect tab.is_visible("Ready to be marked final") and tab.is_enabled("Mark final")
  tab.click("Plans D")
  tab.click("Plans")
  enter(tab, "Garage height", "13")
  expect flags(tab) == [] and tab.is_enabled("Mark final")
}

test "an edit of the survey carries into the later plans, and flags nothing" {
  tab = open_tab("/")
  expect tab.has_text(css(".panel"), "Enter an enlargement as a New structure")
  enter(tab, "Garage width", "20")
  for set in ["A", "B", "C"] {
    tab.click("Plans {set}")
    expect tab.value("Garage width") == "20" and flags(tab) == []
  }
}
