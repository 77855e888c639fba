// Sheds, garages and porches under their own limits, starting from Quince Lane's plans A.
import test_tabs { BrowserTab, css, open_tab }
import ./driving { build, choose_from_cases, enter }
import ./reading {
  clauses, first_row, flagged_in, flagged_words, ground_of, headings, rows_of, table_rows,
}

with test_tabs

// Returns what the report prints for these words, and takes them out again.
fn printed(tab: BrowserTab, words: Str) -> Text {
  tab.click("Text")
  tab.paste("Analysis, paragraph 1", "[{words}]")
  clause = clauses(tab, 3)[0]
  tab.click("Undo")
  tab.click("Plans")
  clause.cut('[').1?.cut_last(']').0 else panic("they weren't printed")
}

// Returns how many paragraphs are flagged in a standard's findings.
fn flags_in(tab: BrowserTab, title: Str) -> Int {
  at = headings(tab).find_where(it => it.ends_with("Findings: {title}")) else panic("no chapter")
  flagged_in(tab, at + 1).size
}

test "a kind that isn't in the plans has no rows and no references" {
  tab = open_tab("/")
  expect table_rows(tab).size == 11 and tab.is_enabled("Mark final")
  expect printed(tab, "@front.porch_limit, @front.accessory_limit")
    == "[no figure @front.porch_limit], 40 ft"

  // The shed is to be removed, and still keeps its kind's rows.
  tab.click("Delete Garage")
  expect rows_of(tab, "Accessory right")
    == ["Accessory right side setback | min 3 ft | 2 ft | none | — | Complies"]
  tab.click("Undo")
  for name in ["Garage", "Shed"] { tab.type("{name} kind", "Porch") }
  expect rows_of(tab, "Accessory") == [] and rows_of(tab, "Porch").size == 5
}

test "a bike shed is held to its own limits, and its findings leave and return with its kind" {
  set_time_limit(120s)
  title = "Accessory right side setback"
  tab = open_tab("/")
  hatches = tab.count(css(".hatch"))
  build(tab, "Accessory", "Bike shed", ["8", "10", "9"], ["53", "95"])
  expect clauses(tab, 1)[0].ends_with("2 variances.") and tab.count(css(".hatch")) == hatches

  enter(tab, "Bike shed from left", "53.01")
  expect clauses(tab, 1)[2] == "{title}: to allow 2.99 ft, where § 5.2 requires at least 3 ft."
  expect clauses(tab, 6)[0]
    == "The new work would stand 2.99 ft from the right line, where § 5.2 requires at least 3 ft. "
      + "The project adds 0.1 sq ft of building in the required yard."

  tab.click("Findings")
  for criterion in ["hardship", "character", "least relief"] {
    tab.type("{title}, {criterion}", "Only @right.accessory_relief.")
  }

  tab.click("Add a condition to {title}")
  tab.type("{title}, condition 1", "Plant a hedge.")
  argued = clauses(tab, 6)
  tab.click("Plans")
  tab.type("Bike shed kind", "Principal")
  expect clauses(tab, 1)[1].starts_with("Right side setback: to allow 2.99 ft,")
  expect clauses(tab, 1)[2].starts_with("Rear setback: to allow 5 ft,")
  tab.click("Findings")
  expect tab.texts(css(".set-aside h2")) == [title]

  tab.click("Plans")
  tab.type("Bike shed kind", "Accessory")
  expect clauses(tab, 6) == argued and flags_in(tab, title) == 0
  tab.type("Shed status", "Existing")
  expect rows_of(tab, title) == [
    "{title}, new work | min 3 ft | — | 2.99 ft | 0.01 ft short | Variance needed",
    "{title}, existing | min 3 ft | 2 ft | 2 ft | 1 ft short | Existing, not worsened",
  ]
  expect clauses(tab, 4)[1].starts_with("{title}: Shed at 2 ft, where § 5.2 requires")
  enter(tab, "Bike shed height", "10")
  expect flags_in(tab, title) == 4
}

test "a studio's variances stand beside the addition's, and leave its findings alone" {
  tab = open_tab("/")
  build(tab, "Accessory", "Studio", ["12", "12", "16"], ["45", "95"])
  expect clauses(tab, 1)[1..] == [
    "Rear setback: to allow 18.5 ft, where § 4.3 requires at least 25 ft.",
    "Accessory rear setback: to allow 3 ft, where § 5.3 requires at least 5 ft.",
    "Accessory height: to allow 16 ft, where § 5.4 allows at most 15 ft.",
    "Lot coverage: to allow 33.04%, where § 4.5 allows at most 30%.",
  ]
  expect printed(tab, "@rear.sought, @rear.accessory_sought, @rear.accessory_new_area")
    == "18.5 ft, 3 ft, 24 sq ft"
  expect tab.texts(css(".plan .dimension.variance text")) == ["18.5 ft", "3 ft"]
  expect ground_of(tab, ".hatch.new.accessory") == [45.0, 57.0, 105.0, 107.0]
  expect ground_of(tab, ".hatch.accessory:not(.new)") == [45.0, 57.0, 105.0, 107.0]
  expect flags_in(tab, "Rear setback") == 0 and flags_in(tab, "Lot coverage") == 4
}

test "an old shed's place excuses a new shed, and not a new part of the house" {
  tab = open_tab("/")
  build(tab, "Accessory", "Workshop", ["10", "8", "9"], ["52", "74"])
  expect rows_of(tab, "Accessory right") == [
    "Accessory right side setback | min 3 ft | 2 ft | 2 ft | 1 ft short | Existing, not worsened",
  ]
  tab.type("Workshop kind", "Principal")
  expect rows_of(tab, "Right")
    == ["Right side setback | min 8 ft | 28.5 ft | 2 ft | 6 ft short | Variance needed"]
  expect clauses(tab, 5)[0].ends_with("adds 48 sq ft of building in the required yard.")
}

test "a change of the surveyed kind carries into later plans, and flags what cites the structure" {
  tab = open_tab("/")
  tab.type("Shed kind", "Principal")
  for set in ["B", "C", "A"] {
    tab.click("Plans {set}")
    expect tab.value("Shed kind") == "principal" and tab.count(css(".flag")) == 0
  }

  // The rear findings are flagged too, since the shed is now today's nearest Principal wall.
  expect flagged_words(tab)[4].contains("Removing the shed gives back")
  tab.click("5 to do")
  nearer = "Rear setback, existing: 50 ft → 28 ft"
  expect tab.texts(css(".flag li"))
    == [nearer, nearer, nearer, "Shed, kind: Accessory → Principal", nearer]
}

fn with_veranda() -> BrowserTab {
  tab = open_tab("/")
  build(tab, "Porch", "Veranda", ["20", "8", "10"], ["8", "14"])
  tab
}

test "a porch is left out of coverage, and the table says so, until the district counts it" {
  tab = with_veranda()
  expect rows_of(tab, "Porch front")
    == ["Porch front setback | min 14 ft | none | 14 ft | — | Complies"]
  expect table_rows(tab)[15]
    == "Lot coverage, porches left out | max 30% | 21.4% | 31% | 1% over | Variance needed"
  expect tab.is_enabled("Mark final")

  tab.type("Veranda status", "Existing")
  expect printed(tab, "@lot.covered_now, @lot.covered") == "1,506 sq ft, 2,182 sq ft"
  expect tab.is_enabled("Mark final")
  tab.type("Veranda status", "New")

  tab.click("Code")
  tab.click("Porches count as coverage in R-1 Village")
  expect table_rows(tab)[15]
    == "Lot coverage | max 30% | 21.4% | 33.27% | 3.27% over | Variance needed"
  expect printed(tab, "@lot.covered") == "2,342 sq ft" and flags_in(tab, "Lot coverage") == 4
}

test "enclosing a porch in later plans is either proposed work or a corrected survey" {
  tab = with_veranda()
  tab.type("Veranda status", "Existing")
  tab.click("New revision")
  tab.type("Veranda kind", "Principal")
  expect tab.texts(css(".flag li")) == ["Veranda kind Porch → Principal"]
  expect tab.is_disabled("Mark final")

  tab.click("Proposed work: Veranda")
  fields = ["Veranda kind", "Veranda status", "Altered Veranda kind", "Altered Veranda status"]
  expect fields.map(it => tab.value(it)) == ["porch", "removed", "principal", "added"]
  expect rows_of(tab, "Front")
    == ["Front setback | min 20 ft | 22 ft | 14 ft | 6 ft short | Variance needed"]
  expect clauses(tab, 5)[0].ends_with("adds 120 sq ft of building in the required yard.")
  expect first_row(tab, "Lot coverage").contains("| 21.4% | 33.27% |")

  tab.click("Undo")
  tab.click("Survey corrected: Veranda")
  for set in ["A", "D"] {
    tab.click("Plans {set}")
    expect tab.value("Veranda kind") == "principal"
    expect first_row(tab, "Front").ends_with("| 14 ft | 6 ft short | Existing, not worsened")
  }
}

test "the drawing has the lines of each kind that has rows" {
  expect open_tab("/").count(css(".limit.porch")) == 0
  tab = with_veranda()
  expect ground_of(tab, ".limit.accessory") == [3.0, 61.0, 40.0, 105.0]
  expect ground_of(tab, ".limit.porch") == [5.0, 59.0, 14.0, 95.0]
  expect tab.texts(css(".legend li"))[3..] == [
    "Accessory setbacks: front 40 ft, sides 3 ft, rear 5 ft",
    "Porch setbacks: front 14 ft, sides 5 ft, rear 15 ft",
  ]
  expect tab.texts(css(".limit-label"))
    == ["Height limit 30 ft", "Accessory height limit 15 ft", "Porch height limit 12 ft"]
}

test "a roof is hatched down to its own kind's height limit" {
  tab = open_tab("/")
  kind = each("Accessory", "Porch")
  tab.type("Addition kind", kind)
  sizes =
    ["y", "height"].filter_map(it => tab.attribute(css(".heights .hatch.new"), it)?.to_float())
  line = tab.attribute(css(".heights .limit.{kind.lower_ascii()}:not(.sample)"), "d") else ""
  expect line.cut(' ').1?.cut('h').0.to_float()?.to_fixed(2) == sizes.sum().to_fixed(2)
}

test "a kind with no ground left to build on has no lines in the plan, but is in the legend" {
  tab = open_tab("/")
  choose_from_cases(tab, "New case")
  tab.click("Code")
  tab.click("Zone the lot R-2 Orchard")
  tab.click("Plans")
  enter(tab, "Lot width", "25")
  enter(tab, "Lot depth", "55")
  build(tab, "Porch", "Porch", ["5", "5", "3"], ["10", "23"])
  expect clauses(tab, 1) == ["The lot is zoned R-2 Orchard. The project needs no variance."]
  expect tab.count(css(".plan .limit.porch")) == 1 and tab.count(css(".plan .limit")) == 1
  expect tab.texts(css(".legend li"))[2]
    == "Principal setbacks: front 30 ft, sides 12 ft, rear 35 ft"
}
