import test_tabs { BrowserTab, css, open_tab, role }
import ./driving { choose_from_cases, enter }
import ./reading { listed_cases, stamp }

with test_tabs

// The browser holds the three samples, with Quince Lane's applicant edited.
fn with_tannery_row(part: Str, damaged: Str) -> BrowserTab {
  tab = open_tab("/")
  tab.click(role(:tab, "Case"))
  tab.type("Applicant", "Mine")
  (before, rest) = (tab.stored(:unsent, "cabinet") else "").cut_text("3 Tannery Row")
  (middle, after) = (rest else "").cut_text(part)
  tab.store(
    :unsent,
    "cabinet",
    "{before}3 Tannery Row{middle}{damaged}{after else panic("{part}")}",
  )
  tab.reload()
  tab
}

test "a damaged case costs no other, and its text is offered across saves and reloads" {
  (part, damaged) = each(
    (`"width":13500`, `"width":"wide"`),
    (`"width":13500`, `"width":wide`),
    (`{"id":5,"title":"Findings","kind":"findings"},`, ""),
  )
  tab = with_tannery_row(part, damaged)
  expect tab.texts(css(".sheet dd"))[1] == "Mine"
  expect listed_cases(tab) == ["14 Quince Lane", "220 Orchard Road"]

  enter(tab, "Lot width", "70")
  tab.reload()
  expect tab.has_text(role(:alert), "1 case couldn't be read.")
  tab.click("Download the text")
  text = tab.downloads()[0].body.utf8_lossy()
  expect text.contains("3 Tannery Row") and not text.contains("Quince")
}

test "a case that says it's final and isn't ready opens as a draft, and says so" {
  tab = with_tannery_row(`"is_final":false`, `"is_final":true`)
  expect tab.count(role(:alert)) == 0
  choose_from_cases(tab, "3 Tannery Row")
  expect stamp(tab) == "Draft"
  expect tab.has_text(role(:alert), "opened as a draft")
}

test "the text is offered until it's discarded, whichever tab saves" {
  first = with_tannery_row(`"width":13500`, `"width":wide`)
  second = open_tab("/")
  enter(second, "Lot width", "70")
  first.click("Discard the text")
  first.click("Cancel")
  expect first.value("Lot width") == "70" and first.count(role(:alert)) == 1
  first.click("Discard the text")
  first.click("Discard")
  first.reload()
  expect first.count(role(:alert)) == 0 and second.count(role(:alert)) == 0
  expect listed_cases(second) == ["14 Quince Lane", "220 Orchard Road"]
}
