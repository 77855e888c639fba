import test_tabs { open_tab }
import ../driving { enter }

with test_tabs

test "a paragraph that cites a deleted structure has to be rewritten" {
  tab = open_tab("/")
  tab.click("Delete Addition")
  tab.click("3 to do")
  expect tab.is_visible(
    "There's no figure @addition.width. Mend it or take it out. For a plain @, type @@."
  )
  expect tab.is_visible("Mark reread: Analysis, paragraph 3")
  expect not tab.is_visible("Mark reread: Analysis, paragraph 2")
}

test "a double click doesn't also clear the flag that moves up under the pointer" {
  set_time_limit(120s)
  tab = open_tab("/")
  tab.resize(1440, 900)
  tab.click("Text")
  for number in 1..=2 {
    tab.type("Analysis, paragraph {number}", "It is @garage.height.")
  }

  tab.click("Plans")
  enter(tab, "Garage height", "14")
  tab.click("2 to do")
  under_pointer = tab.bounding_box("Mark reread: Analysis, paragraph 1")
  tab.double_click("Mark reread: Analysis, paragraph 1")
  expect tab.bounding_box("Mark reread: Analysis, paragraph 2") == under_pointer
  expect tab.is_visible("1 to do")
}
