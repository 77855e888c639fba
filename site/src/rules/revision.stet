// What a revision changes, in the plans and in a paragraph.
import ./code { Standard }
import ./compliance
import ./facts { Facts }
import ./figures { Figure, Figures }
import ./paragraph { Paragraph, Reading }
import ./plans { Plans, Structure }
import ./readiness
import ./report { Report }
import ./units

pub fn changes(before: Plans, after: Plans) -> List<Text> {
  var found = lengths_changed("Lot", [
    ("width", before.lot.width, after.lot.width),
    ("depth", before.lot.depth, after.lot.depth),
  ])
  for structure in after.structures {
    match before.structures.first_where(it => it.handle == structure.handle) {
      some(earlier) => found.append(structure_changes(earlier, structure))
      none => found.push("{structure.name} added to the plans")
    }
  }

  for structure in before.structures {
    if after.structures.all(it => it.handle != structure.handle) {
      found.push("{structure.name} dropped from the plans")
    }
  }

  found
}

// Returns the changes in what a survey has of a structure.
pub fn survey_changes(before: Structure, after: Structure) -> List<Text> {
  var found = lengths_changed(after.name, [
    ("width", before.width, after.width),
    ("depth", before.depth, after.depth),
    ("height", before.height, after.height),
    ("from left line", before.left, after.left),
    ("from front line", before.front, after.front),
  ])
  if before.kind != after.kind {
    found.push("{after.name} kind {before.kind.label} → {after.kind.label}")
  }

  found
}

fn structure_changes(before: Structure, after: Structure) -> List<Text> {
  var found = survey_changes(before, after)
  if before.status != after.status {
    found.push("{after.name} now marked {after.status.label.lower_ascii()}")
  }

  found
}

fn lengths_changed(owner: Str, lengths: [(Str, Int, Int)]) -> List<Text> {
  changed = lengths.filter(((_, before, after)) => before != after)
  changed.map(
    ((what, before, after)) => "{owner} {what} {units.feet(before)} → {units.feet(after)}"
  )
}

pub data Change { key name: Text, label: Text, before: Text, after: Text }

// Returns each status, kind and figure that has changed since the paragraph was last read, once.
pub fn since_read(paragraph: Paragraph, now: Figures) -> List<Change> {
  var found = List<Change>()
  for reading in paragraph.readings {
    owner = now.get(reading.name)?.owner else continue
    labels: List<(Str, Str?, Str)> = [
      ("status", reading.status?.label, owner.status.label),
      ("kind", reading.kind?.label, owner.kind.label),
    ]
    for (what, recorded, after) in labels {
      (name, before) = ("{owner.handle} {what}", recorded else continue)
      if before == after or found.any(it => it.name == name) { continue }
      found.push(Change { name, label: "{owner.name}, {what}", before, after })
    }
  }

  found + changes_in(paragraph.readings, now)
}

// Returns each figure that has changed, come or gone since a typed-out measurement was last read.
pub fn since_typed(paragraph: Paragraph, now: Figures) -> List<Change> {
  readings = paragraph.snapshots.flat_map(then => {
    (now.keys() + then.values.keys()).map(name => Reading { name, value: then.values.get(name) })
  })

  changes_in(readings, now)
}

fn changes_in(readings: [Reading], now: Figures) -> List<Change> {
  var found = List<Change>()
  for reading in readings {
    figure: read Figure? = now.get(reading.name)
    if reading.value == figure?.value or found.any(it => it.name == reading.name) { continue }
    found.push(Change {
      name: reading.name,
      label: figure?.label else "@{reading.name}",
      before: reading.value?.text else "not in the plans",
      after: figure?.value.text else "not in the plans",
    })
  }

  found
}

// Says what would happen to the report if another set of plans were put in force.
pub fn consequences(report: Report, in_force: Size) -> List<Text> {
  var revised = copy report
  revised.revise(Facts { ..report.facts, in_force })
  (before, after) = (report.facts.site(), revised.facts.site())
  flags = readiness.flagged(after, revised.writing).size
  var found: List<Text> = ["Leaves {flags.with_noun("paragraph", "paragraphs")} to reread"]
  for standard in Standard.all {
    was_needed = compliance.verdict(before, standard) == :variance
    is_needed = compliance.verdict(after, standard) == :variance
    if was_needed == is_needed { continue }
    found.push(
      "{if is_needed { "Opens" } else { "Sets aside" }} the {standard.title.lower_ascii()} findings"
    )
  }

  found
}
