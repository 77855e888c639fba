import ./code { Kind }
import ./fixtures { facts_with, house, wing }
import ./plans { Status, Structure }
import ./units { ft }
import ./writing { analysis }

fn wing_of(depth: units.Extent) -> Facts { facts_with([house, Structure { ..wing, depth }]) }

// The rear setback is argued, in words that cite no figure.
fn argued(words: Str = "It is so.") -> Report {
  facts = wing_of(ft(18))
  var writing = Writing()
  _ = writing.add(:condition(:rear))
  for paragraph in copy writing.paragraphs {
    if paragraph.place.standard() == :rear { writing.write(paragraph.id, words, facts.site()) }
  }

  Report(Details {}, facts, writing)
}

fn can_be_final(take report: Report) -> Bool {
  report.mark_final()
  report.is_final
}

test "a variance needs its findings, and an old breach needs none" {
  expect can_be_final(argued())
  expect not can_be_final(argued(words: " \n\u{a0}"))
  expect can_be_final(Report(Details {}, facts_with([house]), Writing()))
}

test "a changed breach flags its findings and its condition, and reopens the report" {
  var report = argued()
  report.mark_final()
  report.revise(wing_of(ft(17)))
  site = report.facts.site()
  flags = readiness.flagged(site, report.writing)
  expect flags.size == 4 and not report.is_final

  for flag in flags {
    expect not can_be_final(report)
    var writing = copy report.writing
    writing.reread(flag.id, site)
    report.rewrite(writing)
  }

  expect can_be_final(report)
}

test "findings are set aside with their breach, and come back with it" {
  var report = argued()
  report.revise(wing_of(ft(13)))
  expect readiness.is_set_aside(report.facts.site(), :condition(:rear)) and can_be_final(report)
  report.revise(wing_of(ft(18)))
  expect report == argued()
}

test "findings and generated sections can't be removed" {
  var writing = Writing()
  for paragraph in Writing().paragraphs { writing.remove(paragraph.id) }
  _ = writing.add_section()
  for section in copy writing.sections { writing.remove_section(section.id) }
  expect writing.paragraphs == Writing().paragraphs
  expect writing.sections.map(it => it.kind)
    == [:summary, :compliance, :existing, :findings, :revisions]
}

// Returns the report as it would have been saved before statuses, with no status or kind recorded.
fn before_statuses(report: Report) -> Report {
  var saved = report.saved()
  for edit paragraph in saved.writing.paragraphs {
    for edit reading in paragraph.readings {
      reading.status = none
      reading.kind = none
    }
  }

  saved.open()
}

// The house changes from `was` to `revised`, and has a new name too.
fn expect_flags_for(was: Structure, revised: Structure) {
  before = facts_with([was, wing])
  var writing = Writing()
  for name in figures.of(before.site()).keys() {
    if name.cut('.').0 is "house" | "wing" {
      id = writing.add(analysis)
      writing.write(id, "It is @{name}.", before.site())
    }
  }

  var report = Report(Details {}, before, writing)
  if each(false, true) { report = before_statuses(report) }
  report.revise(facts_with([Structure { ..revised, name: "Cottage" }, wing]))
  flags = readiness.flagged(report.facts.site(), report.writing)
  expect flags.size == (if revised == was { 0 } else { 8 })
  expect flags.all(it => it.text.contains("@house."))

  report.revise(before)
  expect readiness.flagged(before.site(), report.writing).is_empty()
}

test "any change of status flags what cites that structure alone, even if saved before statuses" {
  expect_flags_for(
    Structure { ..house, status: each(Status.all) },
    Structure { ..house, status: each(Status.all) },
  )
}

test "any change of kind flags what cites that structure alone, even if saved before statuses" {
  expect_flags_for(
    Structure { ..house, kind: each(Kind.all) },
    Structure { ..house, kind: each(Kind.all) },
  )
}

test "a paragraph from before statuses that's flagged already still notices a change of status" {
  var writing = Writing()
  id = writing.add(analysis)
  writing.write(id, "@house.left and @wing.depth", wing_of(ft(18)).site())
  var report = before_statuses(Report(Details {}, wing_of(ft(17)), writing))
  report.revise(facts_with([Structure { ..house, status: :removed }, wing]))
  expect readiness.flagged(report.facts.site(), report.writing).map(it => it.id) == [id]
}

test "a case that says it's final, and has an attached shed, opens as a draft" {
  (left, is_final) = each((ft(36), false), (ft(36.01), true))
  shed = Structure { ..wing, kind: :accessory, left, front: ft(50), width: ft(5) }
  saved = SavedCase {
    details: Details {},
    facts: facts_with([house, shed]),
    writing: Writing(),
    is_final: true,
  }

  expect saved.open().is_final == is_final
}
