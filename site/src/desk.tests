import test_tabs { open_tab, role }
import ./reading { enter }

with test_tabs

test "a change can be undone and redone, and outlasts a reload" {
  tab = open_tab("/")
  enter(tab, "Lot width", "70")
  tab.click("Undo")
  expect tab.value("Lot width") == "64"
  tab.press_in("Redo", "ctrl+shift+z")
  tab.reload()
  expect tab.value("Lot width") == "70"
}

test "two tabs keep each other's changes, and neither can undo the other's" {
  (first, second) = (open_tab("/"), open_tab("/"))
  enter(first, "Lot width", "70")
  enter(second, "Lot depth", "120")
  expect first.value("Lot depth") == "120" and second.value("Lot width") == "70"
  expect first.is_disabled("Undo")
}

test "damaged storage is reported" {
  tab = open_tab("/")
  tab.store(:unsent, "cabinet", `{"reports":[],"open":0}`)
  expect tab.has_text(role(:alert), "couldn't be read")
}

test "a save that fails is reported" {
  tab = open_tab("/")
  tab.set_storage_full(true)
  enter(tab, "Lot width", "70")
  expect tab.value("Lot width") == "70"
  expect tab.has_text(role(:alert), "couldn't be saved")
}

test "random use never breaks the page" {
  set_time_limit(180s)
  tab = open_tab("/")
  tab.click(role(:tab, each("Case", "Plans", "Code", "Text", "Findings")))
  tab.run_random_steps(40)
}
