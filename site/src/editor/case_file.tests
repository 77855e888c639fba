import test_tabs { css, open_tab, role }
import ../driving { open_case_file }
import ../reading { stamp }
import ../rules/samples

with test_tabs

test "a case file is downloaded and opened, and any other file is refused" {
  tab = open_tab("/")
  tab.click(role(:tab, "Case"))
  tab.click("Download")
  expect cabinet.read_file(tab.downloads()[0].body.utf8_lossy()) == samples.quince_lane().saved()

  open_case_file(tab, "[]")
  expect tab.has_text(css(".toast"), "isn't a case file")
  open_case_file(tab, cabinet.write_file(samples.tannery_row()))
  expect tab.texts(css("h1")) == ["3 Tannery Row"]
}

test "deleting every case leaves a blank one" {
  tab = open_tab("/")
  tab.click(role(:tab, "Case"))
  tab.click("Delete case")
  tab.click("Cancel")
  for next in ["3 Tannery Row", "220 Orchard Road", "Untitled case"] {
    tab.click("Delete case")
    tab.click("Delete")
    expect tab.texts(css("h1")) == [next]
  }
}

test "a final case file with a dot for a finding opens as a draft, with its words intact" {
  sample = samples.quince_lane()
  hardship = sample.writing.findings(:rear)[0].text
  draft = cabinet.write_file(sample).replace(hardship, ".")
  tab = open_tab("/")
  open_case_file(tab, draft.replace(`final":false`, `final":true`))
  expect stamp(tab) == "Draft" and tab.has_text(role(:alert), "opened as a draft")
  tab.click("Download")
  expect tab.downloads()[0].body.utf8_lossy() == draft
}
