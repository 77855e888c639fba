// The rows of the table, and above all an old breach and new work under one standard.
import test_tabs { BrowserTab, css, open_tab }
import ../driving { as_principal, build, enter, move_structure, open_plans }
import ../reading { clauses, rows_of, table_rows }
import ../rules/code { Standard }
import ../rules/fixtures { built }
import ../rules/plans { Lot, Plans, Status, Structure }
import ../rules/units { ft }

with test_tabs

const left_clause = "Left side setback: 5.5 ft today and 5.5 ft as proposed, where § 4.2 requires "
  + "at least 8 ft. The project does not worsen this, so it needs no variance."

const rear_rows: List<Text> = [
  "Rear setback, new work | min 25 ft | — | 18.5 ft | 6.5 ft short | Variance needed",
  "Rear setback, existing | min 25 ft | 3 ft | 3 ft | 22 ft short | Existing, not worsened",
]

// The chapter ends with a paragraph of the planner's, which is left out.
fn old_breaches(tab: BrowserTab) -> List<Text> {
  all = clauses(tab, 4)
  all[..all.size - 1]
}

test "an old shed that's nearer the line is no part of the addition's variance" {
  tab = open_tab("/")
  as_principal(tab)
  tab.type("Shed status", "Existing")
  move_structure(tab, "Shed", "44", "99")
  expect rows_of(tab, "Rear") == rear_rows
  expect clauses(tab, 1)[1].starts_with("Rear setback: to allow 18.5 ft,")
  expect clauses(tab, 5)[3].contains("Relief of 6.5 ft")
  expect tab.texts(css(".dimension.variance text")) == ["18.5 ft"]
  expect old_breaches(tab) == [
    left_clause,
    "Rear setback: Shed at 3 ft, where § 4.3 requires at least 25 ft. "
      + "This is no worse than today, and is no part of the variance.",
  ]

  enter(tab, "Garage from front", "68")
  expect rows_of(tab, "Rear") == rear_rows
  expect old_breaches(tab)[1].starts_with("Rear setback: Garage at 20 ft and Shed at 3 ft, where")

  enter(tab, "House from front", "48")
  expect old_breaches(tab)[1]
    .starts_with("Rear setback: House at 24 ft, Garage at 20 ft and Shed at 3 ft, where")
}

test "an old breach that's the smaller has its own row, which is the only one once the variance goes" {
  tab = open_tab("/")
  as_principal(tab)
  enter(tab, "Garage from front", "68")
  figures = "min 25 ft | 20 ft | 20 ft | 5 ft short | Existing, not worsened"
  expect rows_of(tab, "Rear") == [rear_rows[0], "Rear setback, existing | {figures}"]

  enter(tab, "Addition depth", "25")
  expect rows_of(tab, "Rear") == ["Rear setback | {figures}"]
  expect old_breaches(tab) == [
    left_clause,
    "Rear setback: 20 ft today and 20 ft as proposed, where § 4.3 requires at least 25 ft. "
      + "The project does not worsen this, so it needs no variance.",
  ]
}

test "the house's old breach is still reported when the addition enters the same yard" {
  tab = open_tab("/")
  enter(tab, "Addition from left", "7")
  expect rows_of(tab, "Left") == [
    "Left side setback, new work | min 8 ft | — | 7 ft | 1 ft short | Variance needed",
    "Left side setback, existing | min 8 ft | 5.5 ft | 5.5 ft | 2.5 ft short | Existing, not worsened",
  ]
  expect old_breaches(tab) == [
    "Left side setback: House at 5.5 ft, where § 4.2 requires at least 8 ft. "
      + "This is no worse than today, and is no part of the variance.",
  ]
}

test "an old roof that's higher is no part of the height variance" {
  tab = open_tab("/")
  tab.click("Plans C")
  enter(tab, "House height", "35")
  expect rows_of(tab, "Height") == [
    "Height, new work | max 30 ft | — | 32.5 ft | 2.5 ft over | Variance needed",
    "Height, existing | max 30 ft | 35 ft | 35 ft | 5 ft over | Existing, not worsened",
  ]
  expect old_breaches(tab)[1]
    .starts_with("Height: House at 35 ft, where § 4.4 allows at most 30 ft.")
}

test "an old crossing is reported apart only while some of it isn't raised" {
  tab = open_tab("/")
  build(tab, "Principal", "Upper", ["30", "38", "29"], ["5.5", "22"])
  expect rows_of(tab, "Left")
    == ["Left side setback | min 8 ft | 5.5 ft | 5.5 ft | 2.5 ft short | Variance needed"]
  expect old_breaches(tab) == ["There is no existing breach to report separately."]

  enter(tab, "Upper depth", "20")
  expect rows_of(tab, "Left") == [
    "Left side setback, new work | min 8 ft | — | 5.5 ft | 2.5 ft short | Variance needed",
    "Left side setback, existing | min 8 ft | 5.5 ft | 5.5 ft | 2.5 ft short | Existing, not worsened",
  ]
  expect old_breaches(tab)[0].starts_with("Left side setback: House at 5.5 ft, where")
}

test "what's rebuilt in place is reported apart, until it's any taller" {
  tab = open_tab("/")
  as_principal(tab)
  move_structure(tab, "Shed", "44", "99")
  build(tab, "Principal", "Studio", ["10", "8", "9"], ["44", "99"])
  expect rows_of(tab, "Rear") == rear_rows
  expect old_breaches(tab)[1].starts_with("Rear setback: Studio at 3 ft, where")

  enter(tab, "Studio height", "9.01")
  expect rows_of(tab, "Rear")
    == ["Rear setback | min 25 ft | 3 ft | 3 ft | 22 ft short | Variance needed"]
  expect old_breaches(tab) == [left_clause]
}

test "today's figure counts what's to be removed, and the clauses keep the table's order" {
  tab = open_tab("/")
  as_principal(tab)
  enter(tab, "Shed from front", "4")
  enter(tab, "Garage from front", "15")
  build(tab, "Principal", "Porch", ["10", "5", "9"], ["12", "17"])
  expect table_rows(tab)[..2] == [
    "Front setback, new work | min 20 ft | — | 17 ft | 3 ft short | Variance needed",
    "Front setback, existing | min 20 ft | 4 ft | 15 ft | 5 ft short | Existing, not worsened",
  ]
  expect old_breaches(tab)[0].starts_with("Front setback: Garage at 15 ft, where")
  expect old_breaches(tab)[1..] == [left_clause]
}

test "the longest title doesn't push the table off the sheet" {
  set_time_limit(120s)
  tab = open_tab("/")
  as_principal(tab)
  tab.resize(1240, 900)
  tab.type("Shed status", "Existing")
  enter(tab, "Addition from left", "33.25")
  expect rows_of(tab, "Right side setback, new work").size == 1
  expect tab.bounding_box(css(".compliance table")).width
    <= tab.bounding_box(css(".compliance")).width
}

test "a crowded lot has all 26 of its rows" {
  rows = table_rows(open_plans(fixtures.crowded, 1))
  expect rows.size == 26 and rows.count(it => it.ends_with("Variance needed")) == 12
  expect rows[25] == "Lot coverage | max 22% | 44.95% | 62.11% | 40.11% over | Variance needed"
}

// On a lot that's 200 feet each way, this breaks the one standard, away from any of another status.
fn breaking(standard: Standard, status: Status) -> Structure {
  along = if status == :kept { 60 } else { 80 }
  (left, front, height) = match standard.measure {
    :front => (along, 0, 9)
    :left => (0, along, 9)
    :right => (198, along, 9)
    :rear => (along, 198, 9)
    else => (along, along, 50)
  }

  kind = standard.kind else panic("one structure can't be made to break coverage")
  built("{standard.name}_{status.name}", kind, status, [2, 2, height, left, front])
}

// The first `count` standards have two rows each, and the last row is a variance for coverage.
fn with_doubled_rows(count: Size) -> BrowserTab {
  standards = Standard.all.filter(it => it != :coverage)
  structures = standards.map(it => breaking(it, :added))
    + standards[..count].map(it => breaking(it, :kept))
    + [built("Hall", :principal, :added, [100, 100, 9, 85, 60])]
  open_plans(Plans { lot: Lot { width: ft(200), depth: ft(200) }, structures }, 1)
}

test "however long the table is, every variance that the text asks for has its row" {
  set_time_limit(120s)
  doubled = each(0..=15)
  tab = with_doubled_rows(doubled)
  rows = table_rows(tab)
  expect rows.size == 16 + doubled
  asked = clauses(tab, 1)[1..].map(it => "{it.cut(':').0}")
  listed = rows.filter(it => it.ends_with("Variance needed"))
  expect asked.size == 16
  expect listed.map(it => "{it.cut_text(" |").0.trim_suffix(", new work")}") == asked
}

test "the longest table shows all at once, on screen and on paper" {
  set_time_limit(120s)
  tab = with_doubled_rows(15)
  tab.set_printing(each(false, true))
  (frame, rows) =
    (tab.bounding_box(css(".compliance")), tab.bounding_boxes(css(".compliance tbody tr")))
  expect rows.size == 31
  expect rows.all(it => frame.y <= it.y and it.y + it.height <= frame.y + frame.height)
}
