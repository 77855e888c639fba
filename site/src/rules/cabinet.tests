import ./readiness
import ./revision
import ./samples

// An earlier version wrote this file. Its paragraph 19 has "1,140 sf" and "50'", and watches
// neither.
const earlier_file: [u8] = embed "golden/final_case.json"

expect samples.all().all(report => read_file(write_file(report)) == report.saved())

test "a file that breaks the editor's rules is refused" {
  (part, forged) = each(
    (`"handle":"lofts"`, `"handle":"rear"`),
    (`"handle":"lofts"`, `"handle":"workshop"`),
    (`"kind":"compliance"`, `"kind":"prose"`),
    (`"id":49`, `"id":18`),
    (`"hardship"`, `"minimum"`),
    (`"in_force":0`, `"in_force":1`),
  )
  expect read_file(write_file(samples.tannery_row()).replace(part, forged)) is none
}

test "a file that says it's final and isn't ready opens as a draft" {
  text = write_file(samples.tannery_row()).replace(`"is_final":false`, `"is_final":true`)
  expect read_file(text)?.is_final == true and read_file(text)?.open() == samples.tannery_row()
}

test "a file is refused if it has a paragraph that would be neither printed nor editable" {
  sample = samples.tannery_row()
  for section in sample.writing.sections {
    var writing = copy sample.writing
    _ = writing.add(:section(section.id))
    file = write_file(Report(sample.details, sample.facts, writing))
    expect (read_file(file) is none) == (section.kind == :findings)
  }
}

test "a file is refused if it leaves no id for the next paragraph or section" {
  text = write_file(samples.tannery_row())
  (id, next) = each((`"id":49`, `,"place"`), (`"id":7`, `,"title"`))
  expect read_file(text.replace("{id}{next}", "\"id\":{Int.max_value()}{next}")) is none
}

fn in_hundredths(text: Str) -> Text {
  var converted: Text = text
  for field in ["front", "side", "rear", "left", "width", "depth", "height"] {
    parts = converted.split_text("\"{field}\":")
    rest = parts[1..].map(part => {
      after = part.trim_start_chars(ascii_set("0123456789"))
      length = part[..part.size - after.size].to_int() else panic("{field} isn't a number")
      expect length % 3 == 0
      "\"{field}\":{length / 3}{after}"
    })

    converted = "{parts[0]}{rest.join("")}"
  }

  converted
}

// Takes out just what has been added to a case file since the earlier one was written.
fn as_earlier_file(report: Report) -> Text {
  limits = `"front":2000,"side":800,"rear":2500,"height":3000`
  var saved = report.saved()
  saved.writing.paragraphs.retain(
    it => it.is_written() or it.place.standard()?.kind is not some(:accessory | :porch)
  )
  in_hundredths(json.encode(saved))
    .replace(`,"snapshots":[]`, "")
    .replace(`,"kind":"principal"`, "")
    .replace(`"stet_version":2,`, "")
    .replace(`,"counts_porches":true`, "")
    .replace(
      ["principal", "accessory", "porch"].map(kind => "\"{kind}\":\{{limits}}").join(","),
      limits,
    )
}

test "an earlier file opens as it was, final or draft" {
  text = earlier_file.utf8_lossy()
    .trim()
    .replace(`"is_final":true`, each(`"is_final":true`, `"is_final":false`))
  report = read_file(text)?.open() else panic("the file was refused")
  expect as_earlier_file(report) == text
  expect readiness.flagged(report.facts.site(), report.writing).is_empty()
}

test "an earlier file is refused if it leaves no ids for the new findings" {
  text = earlier_file.utf8_lossy().replace(`"id":19`, "\"id\":{Int.max_value()}")
  expect read_file(text) is none
}

test "an earlier paragraph's shorthand is watched from its next edit or rereading" {
  report = read_file(earlier_file.utf8_lossy())?.open() else panic("the file was refused")
  var writing = copy report.writing, site = report.facts.site()
  if each(true, false) {
    writing.reread(19, site)
  } else {
    writing.write(19, "{report.writing.at(analysis)[0].text} So it is.", site)
  }

  site.plans.structures[0].depth = ft(37)
  expect readiness.flagged(site, writing).map(it => it.id) == [19]
}

test "an earlier paragraph's typed-out measurements are watched from the next revision" {
  var report = read_file(earlier_file.utf8_lossy())?.open() else panic("the file was refused")
  var facts = copy report.facts
  facts.plans().structures[0].height = ft(28)
  report.revise(facts)
  expect readiness.flagged(facts.site(), report.writing).map(it => it.id) == [19]
}

test "the notice of later plans counts an earlier paragraph's typed-out measurements" {
  saved = read_file(earlier_file.utf8_lossy()) else panic("the file was refused")
  var facts = copy saved.facts
  facts.add_plan_set()
  facts.plans().lot.width = ft(70)
  facts.in_force = 0
  expect revision.consequences(SavedCase { ..saved, facts }.open(), 1)
    == ["Leaves 1 paragraph to reread"]
}

test "a reference that an earlier version printed as typed is watched from the next revision" {
  text = earlier_file.utf8_lossy().replace("1,140 sf and stands 50'", "30x@house.depth")
  var report = read_file(text)?.open() else panic("the file was refused")
  var facts = copy report.facts
  facts.plans().structures[0].depth = ft(37)
  report.revise(facts)
  expect readiness.flagged(facts.site(), report.writing).map(it => it.id) == [19]
}

// This is a sample as it was saved before findings watched the new work.
fn earlier_report() -> Report {
  sample = samples.quince_lane()
  var writing = copy sample.writing
  for edit paragraph in writing.paragraphs {
    paragraph.readings.retain(it => not it.name.ends_with(".new_work"))
  }

  Report(sample.details, sample.facts, writing)
}

test "another story flags findings that were saved before they watched the new work" {
  var report = earlier_report(), facts = earlier_report().facts
  story = plans.Structure { ..facts.plans().new_work()[0], handle: "story", height: ft(26) }
  facts.plans().structures.push(story)
  report.revise(facts)
  expect readiness.flagged(facts.site(), report.writing) == report.writing.about(:rear)
}

test "findings saved before they watched the new work stay final, and watch it once reread" {
  var report = earlier_report()
  var writing = copy report.writing, site = report.facts.site()
  report.mark_final()
  expect read_file(write_file(report))?.open().is_final == true

  id = writing.findings(:rear)[0].id
  writing.reread(id, site)
  site.plans.structures.push(plans.Structure { ..site.plans.new_work()[0], handle: "story" })
  expect readiness.flagged(site, writing).map(it => it.id) == [id]
}

test "a case that was saved as final with an enlarged house opens as a draft" {
  var saved = read_file(earlier_file.utf8_lossy()) else panic("the file was refused")
  saved.facts.add_plan_set()
  expect saved.open().is_final
  saved.facts.plans().structures[0].height = ft(35)
  expect not saved.open().is_final
}
