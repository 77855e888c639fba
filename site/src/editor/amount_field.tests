import test_tabs { css, open_tab }
import ../driving { enter, open_plans }
import ../reading { clauses, first_row, headings, limit_fields, stamp }
import ../rules/plans { Lot, Plans }
import ../rules/units { ft }

with test_tabs

test "every spelling of a length gives the same report, and is one step to undo" {
  set_time_limit(120s)
  tab = open_tab("/")
  for typed in [
    `25'-3"`, `25'3"`, `25' 3"`, `25' - 3"`, "25'3", "25’3”", "25′3\u{2033}", "25 ft 3 in",
    "25FT3IN", "25.25'", `303"`,
  ] {
    enter(tab, "Addition depth", typed)
    expect (typed, tab.value("Addition depth")) == (typed, "25.25")
    expect first_row(tab, "Rear setback")
      == "Rear setback | min 25 ft | 50 ft | 24.75 ft | 0.25 ft short | Variance needed"
    expect clauses(tab, 5)[0].ends_with("adds 6 sq ft of building in the required yard.")
    expect first_row(tab, "Lot coverage").ends_with("28.87% | — | Complies")
    tab.click("Undo")
    expect tab.value("Addition depth") == "31.5" and tab.is_disabled("Undo")
  }
}

test "findings are set aside at the limit, and return unflagged with the same length in inches" {
  tab = open_tab("/")
  enter(tab, "Addition depth", each("25'", "25 ft", `25'-0"`, "300 in"))
  expect first_row(tab, "Rear setback").ends_with("| 25 ft | — | Complies")
  expect not headings(tab).has("5 Findings: Rear setback")
  enter(tab, "Addition depth", `31'6"`)
  expect headings(tab).has("5 Findings: Rear setback") and tab.count(css(".flagged")) == 0
}

test "the same length typed another way leaves a final report final" {
  tab = open_tab("/")
  tab.click("Mark final")
  saved = tab.stored(:unsent, "cabinet")
  enter(tab, "Addition depth", `31'-6"`)
  enter(tab, "House from left", `66"`)
  expect tab.value("Addition depth") == "31.5" and tab.value("House from left") == "5.5"
  expect stamp(tab) == "Final" and tab.count(css(".flagged, .flag")) == 0
  expect saved is not none and tab.stored(:unsent, "cabinet") == saved
}

test "a place and a height in inches outlast a reload" {
  tab = open_tab("/")
  enter(tab, "Addition from left", `7'9"`)
  enter(tab, "Addition height", "30 ft 9 in")
  if each(false, true) { tab.reload() }
  expect first_row(tab, "Left side setback")
    == "Left side setback, new work | min 8 ft | — | 7.75 ft | 0.25 ft short | Variance needed"
  expect first_row(tab, "Height")
    == "Height | max 30 ft | 27 ft | 30.75 ft | 0.75 ft over | Variance needed"
}

test "the lot's depth takes inches" {
  tab = open_tab("/")
  enter(tab, "Lot depth", `116'-6"`)
  expect first_row(tab, "Rear setback").ends_with("| 25 ft | — | Complies")
  expect first_row(tab, "Lot coverage").ends_with("29.27% | — | Complies")
}

test "a district's limits take inches, and its coverage doesn't" {
  tab = open_tab("/")
  tab.click("Code")
  enter(tab, "R-1 Village min rear", `18'9"`)
  expect first_row(tab, "Rear setback")
    == "Rear setback | min 18.75 ft | 50 ft | 18.5 ft | 0.25 ft short | Variance needed"
  enter(tab, "R-1 Village min rear", `18'6"`)
  expect first_row(tab, "Rear setback").ends_with("| 18.5 ft | — | Complies")
  enter(tab, "R-1 Village max coverage", each("30'", "31'", "31 in"))
  expect tab.value("R-1 Village max coverage") == "30"
  expect tab.has_text(
    css(".toast"),
    "max coverage wasn't changed. Enter a number from 0 to 100, with at most two decimals.",
  )
}

test "every length field takes inches, and gives a phone its full keyboard" {
  set_time_limit(120s)
  tab = open_tab("/")
  lengths = ["width", "depth", "height", "from left", "from front"].map(it => "Addition {it}")
  limits =
    ["", " accessory", " porch"].flat_map(kind => limit_fields.map(it => "R-1 Village{kind} {it}"))
  for (panel, fields) in [("Plans", lengths + ["Lot width", "Lot depth"]), ("Code", limits)] {
    tab.click(panel)
    for field in fields {
      enter(tab, field, `70'3"`)
      expect tab.value(field) == "70.25" and tab.attribute(field, "inputmode") == "text"
    }
  }

  expect tab.attribute("R-1 Village max coverage", "inputmode") == "decimal"
}

test "an entry that's refused changes nothing, and the message has an example" {
  set_time_limit(120s)
  tab = open_tab("/")
  tab.click("Mark final")
  saved = tab.stored(:unsent, "cabinet")
  typed = each(
    `18'12"`,
    `18.5'6"`,
    `18'6.5"`,
    `18'6 1/2"`,
    "18 6",
    "18-6",
    `6"18'`,
    `-18'6"`,
    "'",
    `0'0"`,
    `10000'3"`,
    `120001"`,
  )
  enter(tab, "Addition depth", typed)
  expect tab.value("Addition depth") == "31.5" and tab.stored(:unsent, "cabinet") == saved
  expect tab.has_text(
    css(".toast"),
    "Addition depth wasn't changed. Enter a number from 0.01 to 10000, with at most two decimals, "
      + `or feet and whole inches, such as 18'-6".`,
  )
}

test "the ends of a field's range are taken in inches" {
  tab = open_tab("/")
  enter(tab, "Addition from left", `0'0"`)
  enter(tab, "Lot depth", `120000"`)
  expect tab.value("Addition from left") == "0" and tab.value("Lot depth") == "10000"
}

test "the hint on Plans has an example in feet and inches" {
  expect open_tab("/").has_text(css(".amounts .hint"), `18'-6"`)
}

test "the arrow keys move by a foot from whatever is typed" {
  tab = open_tab("/")
  (typed, key, moved) = each(
    (`25'6"`, "up", "26.5"),
    (`25'7"`, "down", `24'7"`),
    (`30'6"`, "up", "31.5"),
    (`0'0"`, "up", "1"),
    (`10000'3"`, "down", "9999.25"),
    ("", "up", "32.5"),
  )
  tab.type("Addition depth", typed)
  tab.press(key)
  tab.focus("Lot width")
  expect tab.value("Addition depth") == moved and tab.count(css(".toast")) == 0
}

test "an arrow key makes no change of an entry that's refused" {
  tab = open_tab("/")
  tab.type("Addition depth", each(`18'12"`, `20000'`, "-3", "30744573456182586'"))
  tab.press(each("up", "down"))
  expect tab.value("Addition depth") == "31.5" and tab.is_disabled("Undo")
  expect tab.has_text(css(".toast"), "Addition depth wasn't changed.")
}

test "the arrow keys move a length that can't be typed, from a file that was edited by hand" {
  lot = Lot { width: ft(60) + 1, depth: ft(100) }
  tab = open_plans(Plans { lot, structures: [] }, 0)
  tab.press_in("Lot width", "up")
  expect tab.value("Lot width") == "61.003" and tab.count(css(".toast")) == 0
}

test "the arrow keys move coverage by one percent" {
  tab = open_tab("/")
  tab.click("Code")
  tab.press_in("R-1 Village max coverage", "up")
  expect tab.value("R-1 Village max coverage") == "31"
}

test "a half-made entry gives way to another tab's change of the same figure" {
  (first, second) = (open_tab("/"), open_tab("/"))
  first.type("Lot width", "70'")
  enter(second, "Lot width", `65'3"`)
  expect first.value("Lot width") == "65.25"
}
