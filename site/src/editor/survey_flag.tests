import test_tabs { BrowserTab, css, open_tab }
import ../driving { enter }
import ../reading { clauses, first_row, ground_of, rows_of }

with test_tabs

fn flags(tab: BrowserTab) -> List<Text> { tab.texts(css(".flag li")) }

test "a garage that's raised in later plans is flagged, and keeps the report from being final" {
  tab = open_tab("/")
  tab.click("New revision")
  enter(tab, "Garage height", "35")
  expect tab.is_disabled("Mark final")
  expect flags(tab) == ["Garage height 13 ft → 35 ft"]
  tab.reload()
  tab.click("1 to do")
  expect flags(tab) == ["Garage height 13 ft → 35 ft"] and tab.is_disabled("Mark final")

  tab.click("Plans A")
  expect tab.is_visible("Ready to be marked final") and tab.is_enabled("Mark final")
  tab.click("Plans D")
  tab.click("Plans")
  enter(tab, "Garage height", "13")
  expect flags(tab) == [] and tab.is_enabled("Mark final")
}

test "an edit of the survey carries into the later plans, and flags nothing" {
  tab = open_tab("/")
  expect tab.has_text(css(".panel"), "Enter an enlargement as a New structure")
  enter(tab, "Garage width", "20")
  for set in ["A", "B", "C"] {
    tab.click("Plans {set}")
    expect tab.value("Garage width") == "20" and flags(tab) == []
  }
}

fn with_wider_garage() -> BrowserTab {
  tab = open_tab("/")
  tab.click("Plans C")
  tab.click("New revision")
  enter(tab, "Garage width", "20")
  tab
}

fn card(tab: BrowserTab, name: Str) -> List<Text> {
  fields = ["status", "width", "depth", "height", "from left", "from front"]
  fields.map(field => tab.value("{name} {field}"))
}

test "proposed work in a yard needs a variance, and is one step to undo" {
  tab = with_wider_garage()
  tab.click("Proposed work: Garage")
  expect card(tab, "Garage") == ["kept", "13", "22", "13", "42", "44"] and flags(tab) == []
  expect card(tab, "Altered Garage") == ["added", "20", "22", "13", "42", "44"]
  expect rows_of(tab, "Accessory right")
    == ["Accessory right side setback | min 3 ft | 2 ft | 2 ft | 1 ft short | Variance needed"]
  expect clauses(tab, 6)[0].ends_with("adds 22 sq ft of building in the required yard.")
  expect first_row(tab, "Lot coverage").contains("| 21.4% | 29.95% |")

  tab.click("Undo")
  expect flags(tab) == ["Garage width 13 ft → 20 ft"] and not tab.is_visible("Altered Garage width")
  enter(tab, "Garage width", "10")
  tab.click("Proposed work: Garage")
  expect card(tab, "Garage")[..2] == ["removed", "13"]
  expect first_row(tab, "Accessory right").ends_with("| 12 ft | — | Complies")
  expect first_row(tab, "Lot coverage").contains("| 26.82% |")
}

test "a corrected survey is in all the plans, isn't a revision, and is one step to undo" {
  tab = with_wider_garage()
  tab.click("Survey corrected: Garage")
  tab.click("Undo")
  expect flags(tab) == ["Garage width 13 ft → 20 ft"]
  tab.click("Redo")
  for set in ["D", "C", "B", "A"] {
    tab.click("Plans {set}")
    expect tab.value("Garage width") == "20" and flags(tab) == []
  }

  expect clauses(tab, 8).size == 4 and not clauses(tab, 8).any(it => it.contains("Garage"))
  expect first_row(tab, "Accessory right").ends_with("| 2 ft | 1 ft short | Existing, not worsened")
  expect first_row(tab, "Lot coverage").contains("| 23.58% | 33.19% |")
}

test "what's to be removed can only have its survey corrected" {
  tab = with_wider_garage()
  enter(tab, "Shed height", "10")
  expect tab.texts(css(".flag button")) == ["Survey corrected", "Proposed work", "Survey corrected"]
}

test "a double click in Review answers for one structure" {
  set_time_limit(120s)
  tab = with_wider_garage()
  tab.resize(1440, 900)
  enter(tab, "House height", "28")
  tab.click(css(".to-do"))
  answer = each("Survey corrected", "Proposed work")
  under_pointer = tab.bounding_box("{answer}: House")
  tab.double_click("{answer}: House")
  expect tab.bounding_box("{answer}: Garage") == under_pointer
}

test "a measurement that's typed and not yet entered is part of the answer" {
  tab = with_wider_garage()
  tab.type("Garage width", "21")
  tab.click("Proposed work: Garage")
  expect tab.value("Garage width") == "13" and tab.value("Altered Garage width") == "21"
}

test "the old garage's outline is drawn over the proposed work" {
  tab = with_wider_garage()
  expect tab.count(css(".plan .outline")) == 0
  tab.click("Proposed work: Garage")
  expect ground_of(tab, ".hatch.new ~ .outline") == [42.0, 55.0, 44.0, 66.0]
}
