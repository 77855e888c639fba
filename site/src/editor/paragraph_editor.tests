import test_tabs { BrowserTab, css, open_tab }
import ../reading { clauses, enter }

with test_tabs

const first = "Analysis, paragraph 1"

fn open_text() -> BrowserTab {
  tab = open_tab("/")
  tab.click("Text")
  tab
}

test "@ offers figures, and the one that's picked is live in the report" {
  tab = open_text()
  tab.type(first, "It is @garage.h")
  expect tab.texts(css("[role=option]")) == ["Garage, height @garage.height 13 ft"]
  tab.press("enter")
  expect tab.value(first) == "It is @garage.height" and clauses(tab, 3)[0] == "It is 13 ft"
}

test "a flag says what changed, outlasts typing and a reload, and goes on rereading" {
  tab = open_tab("/")
  enter(tab, "House from left", "6")
  expect tab.texts(css(".clause:has(.flagged) .clause-number")) == ["4.2"]
  tab.click(css(".sheet .flagged"))
  expect tab.is_focused("Existing breaches, paragraph 1")
  tab.type("Existing breaches, paragraph 1", "Now @house.left, yes @house.left.")
  tab.reload()
  tab.click("Text")
  expect tab.texts(css(".flag li")) == ["House, to left line: 5.5 ft → 6 ft"]
  tab.click("Mark reread: Existing breaches, paragraph 1")
  expect tab.count(css(".sheet .flagged")) == 0
}

test "a measurement that's typed out can be made a reference" {
  tab = open_text()
  tab.type(first, "A 3 ft fence runs for 110 feet.")
  tab.click("Cite @lot.depth")
  expect tab.value(first) == "A 3 ft fence runs for @lot.depth."
}

test "a misspelled reference shows no number, and is flagged" {
  tab = open_text()
  tab.type(first, "It is @lot.widht.")
  expect tab.texts(css(".sheet .flagged")) == ["It is [no figure @lot.widht]."]
}

test "a run of typing is one step to undo, and so is a deletion" {
  tab = open_text()
  tab.click("Add a paragraph to Analysis")
  expect tab.is_focused("Analysis, paragraph 4")
  tab.type("Analysis, paragraph 4", "One")
  tab.type("Analysis, paragraph 4", "One more")
  tab.click("Delete Analysis, paragraph 4")
  tab.click("Undo")
  expect clauses(tab, 3)[3] == "One more"
  tab.click("Undo")
  expect clauses(tab, 3).size == 3
}
