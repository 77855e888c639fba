import test_tabs { css, open_tab }
import ../driving { enter }
import ../reading { clauses, flagged_clauses, headings }

with test_tabs

test "findings leave with their breach, and return word for word" {
  tab = open_tab("/")
  argued = clauses(tab, 5)
  enter(tab, "Addition depth", "20")
  expect not headings(tab).any(it => it.contains("Findings"))
  tab.reload()
  tab.click("Findings")
  expect tab.texts(css(".set-aside h2")) == ["Rear setback", "Lot coverage"]
  expect tab.texts(css(".kept-words"))[2].contains("Relief of 6.5 ft")

  tab.click("Plans")
  enter(tab, "Addition depth", "31.5")
  expect clauses(tab, 5) == argued and tab.count(css(".flagged")) == 0
}

test "worsening an old breach opens findings for it" {
  tab = open_tab("/")
  enter(tab, "Addition from left", "7")
  expect clauses(tab, 4)[0]
    == "Left side setback: House at 5.5 ft, where § 4.2 requires at least "
      + "8 ft. This is no worse than today, and is no part of the variance."
  expect headings(tab)[4] == "5 Findings: Left side setback"
  tab.click("Findings")
  tab.type("Left side setback, character", "Just @left.relief, over @left.new_area.")
  tab.click("Add a condition to Left side setback")
  tab.type("Left side setback, condition 1", "Plant a hedge.")
  expect tab.is_visible("2 to write")
  expect clauses(tab, 5)[1..] == [
    "Hardship (§ 9.1). Not yet written.",
    "Character (§ 9.2). Just 1 ft, over 31.5 sq ft.",
    "Least relief (§ 9.3). Not yet written.",
    "Condition of approval. Plant a hedge.",
  ]
}

test "another story on the addition flags the rear findings, and the flag says why" {
  tab = open_tab("/")
  enter(tab, "Name of a new structure", "Loft")
  enter(tab, "Loft height", "26")
  enter(tab, "Loft from left", "11")
  enter(tab, "Loft from front", "81.5")
  expect flagged_clauses(tab) == ["5.2", "5.3", "5.4", "5.5"]
  expect tab.is_disabled("Mark final")
  tab.click("Findings")
  expect tab.texts(css(".flag li"))
    == List.filled(4, "Rear setback, new work: 1 structure → 2 structures")
}
