import test_tabs { css, open_tab, role, wait }
import ./driving { choose_from_cases, enter }

with test_tabs

test "a change can be undone and redone, and outlasts a reload" {
  tab = open_tab("/")
  enter(tab, "Lot width", "70")
  tab.click("Undo")
  expect tab.value("Lot width") == "64"
  tab.press_in("Redo", "ctrl+shift+z")
  tab.reload()
  expect tab.value("Lot width") == "70"
}

test "Redo shows the case that it changes" {
  tab = open_tab("/")
  enter(tab, "Lot width", "70")
  choose_from_cases(tab, "3 Tannery Row")
  tab.click("Undo")
  tab.click("Redo")
  expect tab.texts(css("h1")) == ["14 Quince Lane"] and tab.value("Lot width") == "70"
}

test "typing over a selection is a step of its own, in every field that saves each key" {
  set_time_limit(120s)
  tab = open_tab("/")
  fields = [
    ("Case", "Address"),
    ("Case", "Project"),
    ("Case", "Applicant"),
    ("Case", "Case number"),
    ("Case", "Prepared by"),
    ("Plans", "Note on these plans"),
    ("Text", "Analysis, paragraph 1"),
    ("Findings", "Rear setback, hardship"),
    ("Findings", "Rear setback, condition 1"),
  ]
  for (panel, field) in fields {
    tab.click(role(:tab, panel))
    tab.type(field, "Mine")
    tab.type(field, "oops")
    tab.click("Undo")
    expect tab.value(field) == "Mine"
  }
}

test "a double click on any button makes at most one change, unless it adds a blank" {
  set_time_limit(180s)
  (plans, panel) = each(("C", "Plans"), ("A", "Code"), ("B", "Text"), ("B", "Findings"))
  tab = open_tab("/")
  tab.click("Plans {plans}")
  tab.reload()
  tab.click(role(:tab, panel))

  // The screen lists each control in brackets, with its state if it's chosen or disabled.
  labels = tab.screen().split('[').list()[1..].map(it => "{it.cut(']').0}")
  expect labels.has("New revision")
  for label in labels {
    button = role(:button, label)
    if label.starts_with("Add ") or label is "Cases" | "Print" or tab.count(button) == 0 {
      continue
    }

    tab.double_click(button)
    wait(1s)
    if tab.is_enabled("Undo") { tab.click("Undo") }
    expect (label, tab.is_disabled("Undo")) == (label, true)
    tab.click(role(:tab, panel))
  }
}

test "two tabs keep each other's changes, and neither can undo the other's" {
  (first, second) = (open_tab("/"), open_tab("/"))
  enter(first, "Lot width", "70")
  enter(second, "Lot depth", "120")
  expect first.value("Lot depth") == "120" and second.value("Lot width") == "70"
  expect first.is_disabled("Undo")
}

test "a half-entered width doesn't go to the case that another tab opens" {
  (first, second) = (open_tab("/"), open_tab("/"))
  first.type("Lot width", "70")
  choose_from_cases(second, "3 Tannery Row")
  first.press("enter")
  expect second.value("Lot width") == "45"
}

test "no half-made entry outlasts the case, the plans or the district that it was for" {
  set_time_limit(120s)
  other_case = "Cases > 3 Tannery Row"
  (panel, field, presses) = each(
    ("Plans", "Name of structure 1", "Plans B"),
    ("Plans", "Addition height", "New revision"),
    ("Plans", "Lot depth", "Case > Delete case > Delete"),
    ("Code", "R-1 Village min rear", other_case),
    ("Code", "R-2 Orchard min rear", "Code > Delete R-2 Orchard"),
    ("Text", "Title of Analysis", other_case),
  )
  (first, second) = (open_tab("/"), open_tab("/"))
  first.click(role(:tab, panel))
  first.type(field, "7")
  for target in presses.split_text(" > ") { second.click(target) }
  before = second.stored(:unsent, "cabinet")
  first.focus("Print")
  expect before is not none and first.stored(:unsent, "cabinet") == before
}

test "a half-made entry outlasts another tab's change to the same plans" {
  (first, second) = (open_tab("/"), open_tab("/"))
  first.type("Lot width", "70")
  enter(second, "Lot depth", "120")
  first.press("enter")
  expect second.value("Lot width") == "70"
}

test "damaged storage is reported" {
  tab = open_tab("/")
  tab.store(:unsent, "cabinet", `{"reports":[],"open":0}`)
  expect tab.has_text(role(:alert), "couldn't be read")
}

test "a save that fails is reported" {
  tab = open_tab("/")
  tab.set_storage_full(true)
  enter(tab, "Lot width", "70")
  expect tab.value("Lot width") == "70"
  expect tab.has_text(role(:alert), "couldn't be saved")
}

test "random use never breaks the page" {
  set_time_limit(180s)
  tab = open_tab("/")
  tab.click(role(:tab, each("Case", "Plans", "Code", "Text", "Findings")))
  tab.run_random_steps(40)
}
