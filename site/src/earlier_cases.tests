// A case that was saved before structures had kinds, or lengths had inches, opens as it was.
import test_tabs { BrowserTab, css, open_tab }
import ./driving { enter, open_case_file }
import ./reading { clauses, flagged_clauses, limits_of, stamp, table_rows }

with test_tabs

// Those versions wrote these files. Each is Quince Lane, marked final, with "It is about 32 feet
// deep." added. So it's flagged if any figure at all has changed, come or gone.
const earlier_file: [u8] = embed "rules/golden/before_kinds.json"

// This one has some odd hundredths too, so its areas are rounded.
const file_in_hundredths: [u8] = embed "rules/golden/before_inches.json"

// Opens the case both as a file and as the browser's own copy.
fn opened(text: Str) -> BrowserTab {
  tab = open_tab("/")
  if each("file", "browser") == "file" {
    open_case_file(tab, text)
  } else {
    tab.store(:unsent, "cabinet", `{"reports":[` + text + `],"open":0,"unread":[]}`)
    tab.reload()
  }

  expect tab.has_text(css(".sheet"), "It is about 32 feet deep.")
  tab
}

test "a final case opens final, with nothing flagged and the same six rows" {
  tab = opened(earlier_file.utf8_lossy())
  expect stamp(tab) == "Final" and tab.count(css(".flagged")) == 0
  expect table_rows(tab) == [
    "Front setback | min 20 ft | 22 ft | 22 ft | — | Complies",
    "Left side setback | min 8 ft | 5.5 ft | 5.5 ft | 2.5 ft short | Existing, not worsened",
    "Right side setback | min 8 ft | 2 ft | 9 ft | — | Complies",
    "Rear setback | min 25 ft | 28 ft | 18.5 ft | 6.5 ft short | Variance needed",
    "Height | max 30 ft | 27 ft | 27 ft | — | Complies",
    "Lot coverage | max 30% | 21.4% | 31% | 1% over | Variance needed",
  ]
}

test "a flagged draft opens with the same flags" {
  file = each(earlier_file, file_in_hundredths)
  draft = file.utf8_lossy().replace(`"is_final":true`, `"is_final":false`)
  tab = opened(draft.replace(`"in_force":0`, `"in_force":1`))
  expect flagged_clauses(tab) == ["3.2", "3.3", "3.4", "5.2", "5.3", "5.4", "5.5", "6.1"]
}

test "a structure that's named like a kind or one of its standards is still a good one" {
  handle = each("porch", "accessory", "porch_front")
  tab = opened(earlier_file.utf8_lossy().replace("garage", handle))
  expect stamp(tab) == "Final"
}

test "its structures are Principal, and a change of kind flags what cites them" {
  tab = opened(earlier_file.utf8_lossy())
  tab.click("Plans")
  expect tab.value("Garage kind") == "principal"
  tab.type("Shed kind", "Accessory")
  tab.click(css(".to-do"))
  expect tab.texts(css(".flag li")).has("Shed, kind: Principal → Accessory")
}

test "its new limits start as Principal's, and are their own from then on" {
  tab = opened(earlier_file.utf8_lossy())
  tab.click("Code")
  enter(tab, "R-1 Village min rear", "20")
  enter(tab, "R-1 Village porch min side", "4")
  tab.reload()
  tab.click("Code")
  expect limits_of(tab, "R-1 Village") == ["20", "8", "20", "30"]
  expect limits_of(tab, "R-1 Village accessory") == ["20", "8", "25", "30"]
  expect limits_of(tab, "R-1 Village porch") == ["20", "4", "25", "30"]
  expect limits_of(tab, "R-2 Orchard porch") == ["30", "12", "35", "32"]
  expect tab.is_checked("Porches count as coverage in R-1 Village")
}

test "it has a place for each of the new findings" {
  tab = opened(earlier_file.utf8_lossy())
  tab.click("Plans")
  tab.type("Addition kind", "Porch")
  tab.click("Findings")
  tab.type("Porch rear setback, hardship", "It is @rear.porch_sought.")
  tab.reload()
  expect clauses(tab, 5)[1] == "Hardship (§ 9.1). It is 18.5 ft."
}

test "a final case in hundredths opens final and unflagged, and stays so once it's saved again" {
  tab = opened(file_in_hundredths.utf8_lossy())
  if each(false, true) {
    tab.click("Plans B")
    tab.click("Plans A")
    tab.click("Mark final")
    tab.reload()
  }

  expect stamp(tab) == "Final" and tab.count(css(".flagged")) == 0
  expect table_rows(tab) == [
    "Front setback | min 20 ft | 22 ft | 22 ft | — | Complies",
    "Left side setback | min 8 ft | 5.5 ft | 5.5 ft | 2.5 ft short | Existing, not worsened",
    "Right side setback | min 8 ft | 28.51 ft | 28.51 ft | — | Complies",
    "Rear setback | min 25 ft | 50.07 ft | 18.57 ft | 6.43 ft short | Variance needed",
    "Height | max 30 ft | 27 ft | 27 ft | — | Complies",
    "Accessory front setback | min 40 ft | 44 ft | 44 ft | — | Complies",
    "Accessory left side setback | min 3.33 ft | 42 ft | 42 ft | — | Complies",
    "Accessory right side setback | min 3.33 ft | 2.01 ft | 9.01 ft | — | Complies",
    "Accessory rear setback | min 5 ft | 28.07 ft | 44.07 ft | — | Complies",
    "Accessory height | max 15 ft | 13 ft | 13 ft | — | Complies",
    "Lot coverage | max 30% | 21.38% | 30.98% | 0.98% over | Variance needed",
  ]
}
