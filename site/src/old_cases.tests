// A case that was saved before structures had kinds, or lengths had inches, opens as it was.
import test_tabs { BrowserTab, css, open_tab }
import ./driving { enter, open_case_file }
import ./reading { clauses, flagged_clauses, limits_of, stamp, table_rows }
import ./rules/old_forms { before_inches, before_kinds }

with test_tabs

// Opens the case both as a file and as the browser's own copy.
fn opened(text: Str) -> BrowserTab {
  tab = open_tab("/")
  if each("file", "browser") == "file" {
    open_case_file(tab, text)
  } else {
    tab.store(:unsent, "cabinet", `{"reports":[` + text + `],"open":0,"unread":[]}`)
    tab.reload()
  }

  expect tab.has_text(css(".sheet"), "It is about 32 feet deep.")
  tab
}

test "a final case from before kinds opens final, with nothing flagged and the same six rows" {
  tab = opened(before_kinds)
  expect stamp(tab) == "Final" and tab.count(css(".flagged")) == 0
  expect table_rows(tab) == [
    "Front setback | min 20 ft | 22 ft | 22 ft | — | Complies",
    "Left side setback | min 8 ft | 5.5 ft | 5.5 ft | 2.5 ft short | Existing, not worsened",
    "Right side setback | min 8 ft | 2 ft | 9 ft | — | Complies",
    "Rear setback | min 25 ft | 28 ft | 18.5 ft | 6.5 ft short | Variance needed",
    "Height | max 30 ft | 27 ft | 27 ft | — | Complies",
    "Lot coverage | max 30% | 21.4% | 31% | 1% over | Variance needed",
  ]
}

test "a flagged draft from before kinds or inches opens with the same flags" {
  file = each(before_kinds, before_inches)
  draft = file.replace(`"is_final":true`, `"is_final":false`)
  tab = opened(draft.replace(`"in_force":0`, `"in_force":1`))
  expect flagged_clauses(tab) == ["3.2", "3.3", "3.4", "5.2", "5.3", "5.4", "5.5", "6.1"]
}

test "a structure from before kinds that's named like a kind or one of its standards is still a good one" {
  handle = each("porch", "accessory", "porch_front")
  tab = opened(before_kinds.replace("garage", handle))
  expect stamp(tab) == "Final"
}

test "structures from before kinds are Principal, and a change of kind flags what cites them" {
  tab = opened(before_kinds)
  tab.click("Plans")
  expect tab.value("Garage kind") == "principal"
  tab.type("Shed kind", "Accessory")
  tab.click(css(".to-do"))
  expect tab.texts(css(".flag li")).has("Shed, kind: Principal → Accessory")
}

test "a district from before kinds gives each kind Principal's limits, which are then its own" {
  tab = opened(before_kinds)
  tab.click("Code")
  enter(tab, "R-1 Village min rear", "20")
  enter(tab, "R-1 Village porch min side", "4")
  tab.reload()
  tab.click("Code")
  expect limits_of(tab, "R-1 Village") == ["20", "8", "20", "30"]
  expect limits_of(tab, "R-1 Village accessory") == ["20", "8", "25", "30"]
  expect limits_of(tab, "R-1 Village porch") == ["20", "4", "25", "30"]
  expect limits_of(tab, "R-2 Orchard porch") == ["30", "12", "35", "32"]
  expect tab.is_checked("Porches count as coverage in R-1 Village")
}

test "a case from before kinds has a place for each of the new findings" {
  tab = opened(before_kinds)
  tab.click("Plans")
  tab.type("Addition kind", "Porch")
  tab.click("Findings")
  tab.type("Porch rear setback, hardship", "It is @rear.porch_sought.")
  tab.reload()
  expect clauses(tab, 5)[1] == "Hardship (§ 9.1). It is 18.5 ft."
}

test "a final case from before inches opens final and unflagged, and stays so once it's saved again" {
  tab = opened(before_inches)
  if each(false, true) {
    tab.click("Plans B")
    tab.click("Plans A")
    tab.click("Mark final")
    tab.reload()
  }

  expect stamp(tab) == "Final" and tab.count(css(".flagged")) == 0
  expect table_rows(tab) == [
    "Front setback | min 20 ft | 22 ft | 22 ft | — | Complies",
    "Left side setback | min 8 ft | 5.5 ft | 5.5 ft | 2.5 ft short | Existing, not worsened",
    "Right side setback | min 8 ft | 28.51 ft | 28.51 ft | — | Complies",
    "Rear setback | min 25 ft | 50.07 ft | 18.57 ft | 6.43 ft short | Variance needed",
    "Height | max 30 ft | 27 ft | 27 ft | — | Complies",
    "Accessory front setback | min 40 ft | 44 ft | 44 ft | — | Complies",
    "Accessory left side setback | min 3.33 ft | 42 ft | 42 ft | — | Complies",
    "Accessory right side setback | min 3.33 ft | 2.01 ft | 9.01 ft | — | Complies",
    "Accessory rear setback | min 5 ft | 28.07 ft | 44.07 ft | — | Complies",
    "Accessory height | max 15 ft | 13 ft | 13 ft | — | Complies",
    "Lot coverage | max 30% | 21.38% | 30.98% | 0.98% over | Variance needed",
  ]
}
