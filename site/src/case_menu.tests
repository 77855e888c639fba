import test_tabs { BrowserTab, css, open_tab }
import ./driving { choose_from_cases, enter }
import ./reading { clauses, first_row, listed_cases, table_rows }

with test_tabs

fn choose(item: Str) -> BrowserTab {
  tab = open_tab("/")
  choose_from_cases(tab, item)
  tab
}

test "coverage of 55.001% is never shown as 55%" {
  tab = choose("3 Tannery Row")
  expect table_rows(tab)[5]
    == "Lot coverage | max 55% | 40% | 55.01% | 0.01% over | Variance needed"
  expect clauses(tab, 3)[0].ends_with("1,980.04 sq ft of 3,600 sq ft, which is 55.01%.")
}

test "a barn that's rebuilt in place needs a variance only once it's taller" {
  tab = choose("220 Orchard Road")
  expect clauses(tab, 4).size == 3 and tab.count(css(".plan .hatch.new")) == 0
  tab.click("Apply plans B")
  expect clauses(tab, 4).size == 1 and tab.count(css(".plan .hatch.new")) == 2
}

test "a new case starts with an empty lot" {
  tab = choose("New case")
  expect tab.texts(css("h1")) == ["Untitled case"] and tab.value("Prepared by") == "R. Castellano"
  expect table_rows(tab)[0] == "Front setback | min 20 ft | none | none | — | Complies"
}

test "a new case takes the open one's amended code, and a fresh copy of a sample doesn't" {
  tab = open_tab("/")
  tab.click("Code")
  enter(tab, "R-1 Village min rear", "18")
  amended = "Rear setback | min 18 ft | 50 ft | 18.5 ft | — | Complies"
  expect first_row(tab, "Rear") == amended
  choose_from_cases(tab, "New case")
  expect first_row(tab, "Rear") == "Rear setback | min 18 ft | none | none | — | Complies"
  choose_from_cases(tab, "Fresh copy of a sample")
  tab.click("Copy 14 Quince Lane")
  expect first_row(tab, "Rear")
    == "Rear setback | min 25 ft | 50 ft | 18.5 ft | 6.5 ft short | Variance needed"
  expect listed_cases(tab)
    == ["14 Quince Lane", "3 Tannery Row", "220 Orchard Road", "Untitled case", "14 Quince Lane"]
  choose_from_cases(tab, css("[role=menuitemradio][aria-checked=false]", text: "14 Quince Lane"))
  expect first_row(tab, "Rear") == amended
}
