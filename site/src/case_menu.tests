import test_tabs { BrowserTab, css, open_tab }
import ./driving { choose_from_cases }
import ./reading { clauses, table_rows }

with test_tabs

fn choose(item: Str) -> BrowserTab {
  tab = open_tab("/")
  choose_from_cases(tab, item)
  tab
}

test "coverage of 55.001% is never shown as 55%" {
  tab = choose("3 Tannery Row")
  expect table_rows(tab)[5]
    == "Lot coverage | max 55% | 40% | 55.01% | 0.01% over | Variance needed"
  expect clauses(tab, 3)[0].ends_with("1,980.04 sq ft of 3,600 sq ft, which is 55.01%.")
}

test "a barn that's rebuilt in place needs a variance only once it's taller" {
  tab = choose("220 Orchard Road")
  expect clauses(tab, 4).size == 3 and tab.count(css(".plan .hatch.new")) == 0
  tab.click("Apply plans B")
  expect clauses(tab, 4).size == 1 and tab.count(css(".plan .hatch.new")) == 2
}

test "a new case starts with an empty lot" {
  tab = choose("New case")
  expect tab.texts(css("h1")) == ["Untitled case"] and tab.value("Prepared by") == "R. Castellano"
  expect table_rows(tab)[0] == "Front setback | min 20 ft | none | none | — | Complies"
}
