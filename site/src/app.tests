import test_tabs { css, open_tab }
import ./driving { as_principal, enter }
import ./reading { clauses, flagged_clauses, ground_of, headings, table_rows }

with test_tabs

test "the table has the figures that were worked out by hand" {
  expect table_rows(open_tab("/")) == [
    "Front setback | min 20 ft | 22 ft | 22 ft | — | Complies",
    "Left side setback | min 8 ft | 5.5 ft | 5.5 ft | 2.5 ft short | Existing, not worsened",
    "Right side setback | min 8 ft | 28.5 ft | 28.5 ft | — | Complies",
    "Rear setback | min 25 ft | 50 ft | 18.5 ft | 6.5 ft short | Variance needed",
    "Height | max 30 ft | 27 ft | 27 ft | — | Complies",
    "Accessory front setback | min 40 ft | 44 ft | 44 ft | — | Complies",
    "Accessory left side setback | min 3 ft | 42 ft | 42 ft | — | Complies",
    "Accessory right side setback | min 3 ft | 2 ft | 9 ft | — | Complies",
    "Accessory rear setback | min 5 ft | 28 ft | 44 ft | — | Complies",
    "Accessory height | max 15 ft | 13 ft | 13 ft | — | Complies",
    "Lot coverage | max 30% | 21.4% | 31% | 1% over | Variance needed",
  ]
}

test "each new breach has its findings, and the old one is reported apart" {
  tab = open_tab("/")
  expect tab.texts(css(".sheet dd")) == [
    "V-27-004",
    "Marit and Owen Adeyemi",
    "February 9, 2027",
    "A",
    "R-1 Village",
    "R. Castellano",
  ]
  expect headings(tab) == [
    "1 Request",
    "2 Site and compliance",
    "3 Analysis",
    "4 Existing breaches",
    "5 Findings: Rear setback",
    "6 Findings: Lot coverage",
    "7 Recommendation",
    "8 Record of revisions",
  ]
  expect clauses(tab, 1) == [
    "The lot is zoned R-1 Village. The project needs 2 variances.",
    "Rear setback: to allow 18.5 ft, where § 4.3 requires at least 25 ft.",
    "Lot coverage: to allow 31%, where § 4.5 allows at most 30%.",
  ]
  expect clauses(tab, 3)[2]
    == "With the shed gone, buildings would cover 2,182 sq ft of the lot's 7,040 sq ft, or 31%."
  expect clauses(tab, 4)[0].starts_with("Left side setback: 5.5 ft today and 5.5 ft as proposed")
  expect clauses(tab, 5)[0].ends_with("adds 156 sq ft of building in the required yard.")
  expect clauses(tab, 5)[4].starts_with("Condition of approval. No part of the addition")
  expect clauses(tab, 6)[0].ends_with("adds 676 sq ft to the ground that is covered.")
  expect clauses(tab, 8)[2]
    .ends_with("Addition depth 27 ft → 22 ft. Addition height 16 ft → 32.5 ft.")
  expect tab.texts(css(".clause-number"))[..6] == ["1.1", "1.2", "1.3", "2.1", "2.2", "3.1"]
}

test "the drawing has the table's figures" {
  tab = open_tab("/")
  expect tab.texts(css(".plan .dimension text"))
    == ["64 ft", "110 ft", "22 ft", "5.5 ft", "28.5 ft", "18.5 ft"]
  expect tab.texts(css(".plan .dimension.variance text")) == ["18.5 ft"]
  expect tab.texts(css(".key li"))[3] == "Addition, principal, new 24 ft × 31.5 ft, 16 ft high"
  expect tab.texts(css(".legend li"))[2]
    == "Principal setbacks: front 20 ft, sides 8 ft, rear 25 ft"
}

test "the hatching is on the ground that crosses a setback" {
  tab = open_tab("/")
  expect ground_of(tab, ".limit.principal") == [8.0, 56.0, 20.0, 85.0]
  expect ground_of(tab, ".structure.added") == [11.0, 35.0, 60.0, 91.5]
  expect ground_of(tab, ".hatch.new") == [11.0, 35.0, 85.0, 91.5]
  expect ground_of(tab, ".hatch.left") == [5.5, 8.0, 22.0, 60.0]
  expect tab.count(css(".hatch.right, .hatch.front, .hatch.height")) == 0
}

test "only what's above the height limit is hatched" {
  tab = open_tab("/")
  tab.click("Plans C")
  heights =
    [".hatch", ".added"].filter_map(it => tab.attribute(css(".heights {it}"), "height")?.to_float())
  expect (heights[0] / heights[1] * 32.5).to_fixed(2) == "2.50"
}

test "a roof that's too high is hatched as new or as old, unless it's coming down" {
  tab = open_tab("/")
  tab.click("Plans C")
  enter(tab, "House height", "35")
  enter(tab, "Shed height", "35")
  expect tab.count(css(".heights .hatch")) == 2
  expect tab.attribute(css(".heights .hatch.new"), "x")
    == tab.attribute(css(".heights .added"), "x")
}

test "an old breach that the project eases is reported with both figures" {
  tab = open_tab("/")
  as_principal(tab)
  enter(tab, "Garage from left", "45")
  expect clauses(tab, 4)[1].starts_with("Right side setback: 2 ft today and 6 ft as proposed")
}

test "the variance that's asked for is the new work's, and not the old wall's" {
  tab = open_tab("/")
  enter(tab, "Addition from left", "7")
  expect clauses(tab, 1)[1].starts_with("Left side setback: to allow 7 ft,")
  expect clauses(tab, 5)[0].starts_with("The new work would stand 7 ft from the left line")
  expect tab.texts(css(".dimension.left text")) == ["7 ft", "5.5 ft"]
}

test "raising what stands in a yard flags that yard's findings, though none cites its height" {
  tab = open_tab("/")
  enter(tab, "Addition height", "24")
  expect flagged_clauses(tab) == ["5.2", "5.3", "5.4", "5.5"]
}
