// Follows "Your first report" in README.md, with each figure that it quotes.
import test_tabs { css, open_tab, role }
import ./reading { clauses, first_row, headings, stamp }

with test_tabs

test "Quince Lane goes from its first plans, through plans B and rereading, to a final report" {
  tab = open_tab("/")
  expect tab.texts(css("h1")) == ["14 Quince Lane"] and tab.value("Addition depth") == "31.5"
  expect clauses(tab, 1)[0].ends_with("The project needs 2 variances.")
  expect first_row(tab, "Rear setback")
    == "Rear setback | min 25 ft | 50 ft | 18.5 ft | 6.5 ft short | Variance needed"
  expect first_row(tab, "Lot coverage")
    == "Lot coverage | max 30% | 21.4% | 31% | 1% over | Variance needed"

  tab.click("Apply plans B")
  expect first_row(tab, "Rear setback").ends_with("| 23 ft | 2 ft short | Variance needed")
  expect first_row(tab, "Lot coverage").ends_with("| 29.47% | — | Complies")
  expect headings(tab).filter(it => it.contains("Findings")) == ["5 Findings: Rear setback"]
  expect tab.is_visible("7 to do") and tab.is_disabled("Mark final")

  tab.click(role(:tab, "Review 7"))
  slip = ".slip:has([aria-label='Mark reread: Analysis, paragraph 2'])"
  expect tab.texts(css("{slip} .words")) == [
    "The addition would measure 24 ft by 27 ft and stand 23 ft from the rear line, where the code "
      + "asks for 25 ft.",
  ]
  expect tab.texts(css("{slip} li"))
    == ["Addition, depth: 31.5 ft → 27 ft", "Addition, to rear line: 18.5 ft → 23 ft"]

  labels = tab.texts(css(".slip header b"))
  expect labels.size == 7
  for label in labels { tab.click("Mark reread: {label}") }
  expect tab.is_visible("Ready to be marked final") and stamp(tab) == "Draft"

  tab.click("Mark final")
  expect stamp(tab) == "Final"
  expect clauses(tab, 1)[1..]
    == ["Rear setback: to allow 23 ft, where § 4.3 requires at least 25 ft."]
}
