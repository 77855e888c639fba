// A finding is flagged when its breach changes, even if it cites nothing.
import ./fixtures { house, site_with, wing }
import ./plans { Status, Structure }
import ./readiness
import ./tabulation
import ./tiny_lot { Shape, mixed_or_alike, site_of }
import ./units { ft }
import ./wording
import ./writing { Writing }

// This is 3 feet from the rear line, so it's nearer than any new work.
const shed = Structure {
  ..house,
  handle: "shed",
  left: ft(40),
  front: ft(89),
  width: ft(10),
  depth: ft(8),
}

// This is wholly in the rear yard.
const studio = Structure { ..wing, handle: "studio", front: ft(80), depth: ft(10) }

fn is_flagged_by(before: Site, after: Site, standard: Standard) -> Bool {
  var writing = Writing()
  writing.write(writing.findings(standard)[0].id, "It is modest.", before)
  not readiness.flagged(after, writing).is_empty()
}

test "a survey that brings the line nearer flags the findings, though an old wall is nearer still" {
  var resurveyed = site_with([Structure { ..shed, front: ft(87) }, studio])
  resurveyed.plans.lot.depth = ft(98)
  expect is_flagged_by(site_with([shed, studio]), resurveyed, :rear)
}

test "a turret on the new work flags the height findings, though an old roof is higher still" {
  standing: List<Structure> = [
    Structure { ..house, height: ft(40) },
    Structure { ..wing, height: ft(31) },
  ]
  turret = Structure { ..wing, handle: "turret", width: ft(5), depth: ft(5), height: ft(39) }
  expect is_flagged_by(site_with(standing), site_with(standing + [turret]), :height)
}

test "another story on new work in a yard flags that yard's findings" {
  story = Structure { ..wing, handle: "story", height: ft(28) }
  expect is_flagged_by(site_with([house, wing]), site_with([house, wing, story]), :rear)
}

test "a change that leaves the breach as it was flags nothing" {
  porch = Structure { ..wing, handle: "porch", front: ft(10), depth: ft(12) }
  revised: List<Structure> = each(
    [wing, studio, shed],
    [house, Structure { ..wing, name: "Bedroom" }, studio, shed],
    [house, studio, wing, shed],
    [porch, house, wing, studio, shed],
  )
  expect not is_flagged_by(site_with([house, wing, studio, shed]), site_with(revised), :rear)
}

test "a story on what turns out to be standing already isn't the work that was argued" {
  revised: List<Structure> = [
    shed,
    Structure { ..wing, status: :kept },
    Structure { ..wing, handle: "story", height: ft(28) },
  ]
  expect is_flagged_by(site_with([shed, wing]), site_with(revised), :rear)
}

// Returns what the board is shown of a variance: its sentence, its figures and the work behind it.
fn as_shown(site: Site, standard: Standard) -> (Text, Int?, Int, List<Structure>) {
  row = tabulation.rows(site, standard)[0]
  (wording.breach(site, standard), row.proposed, row.miss(), compliance.offenders(site, standard))
}

test "whatever changes a variance flags its findings" (
  drawn: [Shape; 5],
  status: Status,
  kind: code.Kind,
) {
  set_time_limit(120s)
  all = mixed_or_alike(drawn)
  (shapes, other) = (all[..4], all[4])
  before = site_of(shapes)
  var resurveyed = copy before
  resurveyed.plans.lot = plans.Lot { width: 4, depth: 6 }
  revisions = [
    resurveyed,
    site_of(shapes[..3]),
    site_of(shapes[..] + [other]),
    site_of(shapes[..3] + [other]),
    site_of(shapes[..3] + [Shape { ..shapes[3], status }, other]),
    site_of(shapes[..3] + [Shape { ..shapes[3], kind }]),
  ]
  for after in revisions {
    for standard in compliance.standards_with(after, :variance) {
      if as_shown(after, standard) == as_shown(before, standard) { continue }
      expect is_flagged_by(before, after, standard)
    }
  }
}
