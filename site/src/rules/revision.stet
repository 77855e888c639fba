// What one set of plans changes from another.
import ./plans { Plans, Structure }
import ./units

pub fn changes(before: Plans, after: Plans) -> List<Text> {
  var found = lengths_changed("Lot", [
    ("width", before.lot.width, after.lot.width),
    ("depth", before.lot.depth, after.lot.depth),
  ])
  for structure in after.structures {
    match before.structures.first_where(it => it.handle == structure.handle) {
      some(earlier) => found.append(structure_changes(earlier, structure))
      none => found.push("{structure.name} added to the plans")
    }
  }

  for structure in before.structures {
    if after.structures.all(it => it.handle != structure.handle) {
      found.push("{structure.name} dropped from the plans")
    }
  }

  found
}

fn structure_changes(before: Structure, after: Structure) -> List<Text> {
  var found = lengths_changed(after.name, [
    ("width", before.width, after.width),
    ("depth", before.depth, after.depth),
    ("height", before.height, after.height),
    ("from left line", before.left, after.left),
    ("from front line", before.front, after.front),
  ])
  if before.fate != after.fate {
    found.push("{after.name} now marked {after.fate.label.lower_ascii()}")
  }

  found
}

fn lengths_changed(owner: Str, lengths: [(Str, Int, Int)]) -> List<Text> {
  changed = lengths.filter(((_, before, after)) => before != after)
  changed.map(
    ((what, before, after)) => "{owner} {what} {units.feet(before)} → {units.feet(after)}"
  )
}
