// Each file here was written by the editor of its day. old_cases.tests opens two on the page.
import ./cabinet { read_file, write_file }
import ./compliance
import ./readiness
import ./report { Report, SavedCase }
import ./revision
import ./samples
import ./tiny_lot { Shape, site_of }
import ./units { ft }
import ./writing { analysis }

// These two are Quince Lane, marked final, with "It is about 32 feet deep." added. So each is
// flagged if any figure at all has changed, come or gone. The first has some odd hundredths too, so
// its areas are rounded.
pub const before_inches: Str = embed "golden/before_inches.json"
pub const before_kinds: Str = embed "golden/before_kinds.json"

// This is one house, marked final. Its paragraph 19 has "1,140 sf" and "50'", and watches neither.
const before_shorthand: Str = embed "golden/before_shorthand.json"

fn read_case(text: Str) -> SavedCase { read_file(text) else panic("the file was refused") }

fn in_hundredths(text: Str) -> Text {
  var converted: Text = text
  for field in ["front", "side", "rear", "left", "width", "depth", "height"] {
    parts = converted.split_text("\"{field}\":")
    rest = parts[1..].map(part => {
      after = part.trim_start_chars(ascii_set("0123456789"))
      length = part[..part.size - after.size].to_int() else panic("{field} isn't a number")
      expect length % 3 == 0
      "\"{field}\":{length / 3}{after}"
    })

    converted = "{parts[0]}{rest.join("")}"
  }

  converted
}

// Takes out just what has been added to a case file since before_shorthand.json was written.
fn as_before_shorthand(report: Report) -> Text {
  limits = `"front":2000,"side":800,"rear":2500,"height":3000`
  var saved = report.saved()
  saved.writing.paragraphs.retain(
    it => it.is_written() or it.place.standard()?.kind is not some(:accessory | :porch)
  )
  in_hundredths(json.encode(saved))
    .replace(`,"snapshots":[]`, "")
    .replace(`,"kind":"principal"`, "")
    .replace(`"stet_version":2,`, "")
    .replace(`,"counts_porches":true`, "")
    .replace(
      ["principal", "accessory", "porch"].map(kind => "\"{kind}\":\{{limits}}").join(","),
      limits,
    )
}

test "a file from before shorthand opens as it was, final or draft" {
  text =
    before_shorthand.trim().replace(`"is_final":true`, each(`"is_final":true`, `"is_final":false`))
  report = read_case(text).open()
  expect as_before_shorthand(report) == text
  expect readiness.flagged(report.facts.site(), report.writing).is_empty()
}

test "a file from before kinds is refused if it leaves no ids for the new findings" {
  text = before_shorthand.replace(`"id":19`, "\"id\":{Int.max_value()}")
  expect read_file(text) is none
}

test "shorthand that was saved unnoticed is watched from its next edit or rereading" {
  report = read_case(before_shorthand).open()
  var writing = copy report.writing, site = report.facts.site()
  if each(true, false) {
    writing.reread(19, site)
  } else {
    writing.write(19, "{report.writing.at(analysis)[0].text} So it is.", site)
  }

  site.plans.structures[0].depth = ft(37)
  expect readiness.flagged(site, writing).map(it => it.id) == [19]
}

test "measurements that were typed out before snapshots are watched from the next revision" {
  var report = read_case(before_shorthand).open()
  var facts = copy report.facts
  facts.plans().structures[0].height = ft(28)
  report.revise(facts)
  expect readiness.flagged(facts.site(), report.writing).map(it => it.id) == [19]
}

test "the notice of later plans counts measurements that were typed out before snapshots" {
  saved = read_case(before_shorthand)
  var facts = copy saved.facts
  facts.add_plan_set()
  facts.plans().lot.width = ft(70)
  facts.in_force = 0
  expect revision.consequences(SavedCase { ..saved, facts }.open(), 1)
    == ["Leaves 1 paragraph to reread"]
}

test "a reference that was saved before sizes could cite is watched from the next revision" {
  text = before_shorthand.replace("1,140 sf and stands 50'", "30x@house.depth")
  var report = read_case(text).open()
  var facts = copy report.facts
  facts.plans().structures[0].depth = ft(37)
  report.revise(facts)
  expect readiness.flagged(facts.site(), report.writing).map(it => it.id) == [19]
}

// This is a sample as it was saved before findings watched the new work.
fn before_new_work() -> Report {
  sample = samples.quince_lane()
  var writing = copy sample.writing
  for edit paragraph in writing.paragraphs {
    paragraph.readings.retain(it => not it.name.ends_with(".new_work"))
  }

  Report(sample.details, sample.facts, writing)
}

test "another story flags findings that were saved before they watched the new work" {
  var report = before_new_work(), facts = before_new_work().facts
  story = Structure { ..facts.plans().new_work()[0], handle: "story", height: ft(26) }
  facts.plans().structures.push(story)
  report.revise(facts)
  expect readiness.flagged(facts.site(), report.writing) == report.writing.about(:rear)
}

test "findings saved before they watched the new work stay final, and watch it once reread" {
  var report = before_new_work()
  var writing = copy report.writing, site = report.facts.site()
  report.mark_final()
  expect read_file(write_file(report))?.open().is_final == true

  id = writing.findings(:rear)[0].id
  writing.reread(id, site)
  site.plans.structures.push(Structure { ..site.plans.new_work()[0], handle: "story" })
  expect readiness.flagged(site, writing).map(it => it.id) == [id]
}

test "a case that was saved as final before surveys, with an enlarged house, opens as a draft" {
  var saved = read_case(before_shorthand)
  saved.facts.add_plan_set()
  expect saved.open().is_final
  saved.facts.plans().structures[0].height = ft(35)
  expect not saved.open().is_final
}

test "findings that are written today have nothing to catch up on" (shapes: [Shape; 3]) {
  var writing = Writing()
  for standard in compliance.standards_with(site_of(shapes[..2]), :variance) {
    writing.write(writing.findings(standard)[0].id, "It is modest.", site_of(shapes[..2]))
  }

  written = copy writing
  for size in 1..=3 { writing.catch_up(site_of(shapes[..size])) }
  expect writing == written
}
