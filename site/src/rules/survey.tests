import ./facts { PlanSet }
import ./fixtures { facts_with, house, site_with, wing }
import ./plans { Status }
import ./units { ft }

// Each set has the wing, and the house if it's given. The last is in force.
fn filed(houses: [Structure?]) -> Facts {
  plan_sets = houses.map(own => {
    PlanSet { note: "", plans: site_with([some(wing), own].filter_map(it => it)).plans }
  })

  Facts { ..facts_with([]), plan_sets, in_force: houses.size - 1 }
}

fn wide(width: units.Extent, status: Status = :kept) -> Structure {
  Structure { ..house, width, status }
}

test "the kind and each of the five measurements count, whether the structure is staying or going" {
  moved = each(
    Structure { ..house, left: ft(6.01) },
    Structure { ..house, front: ft(21.99) },
    Structure { ..house, width: ft(30.01) },
    Structure { ..house, depth: ft(39.99) },
    Structure { ..house, height: ft(26.01) },
    Structure { ..house, kind: :porch },
  )
  entered = Structure { ..moved, status: each(:kept, :removed) }
  expect departures(filed([house, entered]))
    == [Departure { entered, surveyed: house, surveyed_in: 0 }]
}

test "the survey is in the first plans where the structure stands today" {
  expect departures(filed([none, wide(ft(1), status: :added), wide(ft(2)), wide(ft(2))])) == []
  expect departures(filed([wide(ft(1), status: :removed), none, wide(ft(2)), wide(ft(2))])).size
    == 1
  expect departures(filed([house, wide(ft(1), status: :added)])) == []
  expect departures(filed([house, Structure { ..house, name: "Cottage", status: :removed }])) == []
}

test "an edit of the survey carries into the later sets that agreed with it, and no other edit does" {
  (going, other, new) = (wide(ft(1), status: :removed), wide(ft(2)), wide(ft(1), status: :added))
  var facts = Facts {
    ..filed([new, wide(ft(1)), going, other, new, none, wide(ft(1))]),
    in_force: 1,
  }

  enter(edit facts, 1, Structure { ..wide(ft(3)), name: "Cottage" })
  expect facts.plan_sets
    == filed([
      new,
      Structure { ..wide(ft(3)), name: "Cottage" },
      wide(ft(3), status: :removed),
      other,
      new,
      none,
      wide(ft(3)),
    ]).plan_sets

  facts = Facts { ..filed([house, house, house]), in_force: 1 }
  enter(edit facts, 1, other)
  expect facts.plan_sets == filed([house, other, house]).plan_sets
}

test "a corrected survey is in every set where the structure stands today, earlier or later" {
  new = wide(ft(1), status: :added)
  var facts = Facts {
    ..filed([new, wide(ft(1)), wide(ft(3)), none, wide(ft(2), status: :removed)]),
    in_force: 2,
  }

  correct(edit facts, departures(facts)[0].entered)
  expect facts.plan_sets
    == filed([new, wide(ft(3)), wide(ft(3)), none, wide(ft(3), status: :removed)]).plan_sets
}

test "proposed work keeps the old structure only if the new one holds all of it, and is of its kind" {
  (entered, status) = each(
    (Structure { ..house, height: ft(26.01) }, Status.kept),
    (
      Structure { ..house, left: ft(5.99), width: ft(30.01), front: ft(21.99), depth: ft(40.01) },
      Status.kept,
    ),
    (Structure { ..house, width: ft(40), height: ft(25.99) }, Status.removed),
    (Structure { ..house, left: ft(6.01), width: ft(40) }, Status.removed),
    (Structure { ..house, left: ft(5.99) }, Status.removed),
    (Structure { ..house, front: ft(22.01), depth: ft(50) }, Status.removed),
    (Structure { ..house, depth: ft(39.99) }, Status.removed),
    (Structure { ..house, kind: :accessory }, Status.removed),
    (Structure { ..house, kind: :porch, height: ft(26.01) }, Status.removed),
  )
  var facts = filed([house, entered])
  propose(edit facts, departures(facts)[0])
  altered = Structure { ..entered, handle: "altered_house", name: "Altered House", status: :added }
  expect facts.site().plans.structures == [wing, Structure { ..house, status }, altered]
  expect facts.plan_sets[0] == filed([house]).plan_sets[0] and departures(facts) == []
}

test "a structure can be altered twice, and each alteration has a handle of its own" {
  var facts = filed([house, house])
  for width in [ft(31), ft(32)] {
    enter(edit facts, 1, wide(width))
    propose(edit facts, departures(facts)[0])
  }

  expect facts.site().plans.new_work().map(it => it.handle)
    == ["wing", "altered_house", "altered_house_2"]
}

test "a kind is carried and corrected as a measurement is" {
  (porch, shed) = (Structure { ..house, kind: :porch }, Structure { ..house, kind: :accessory })
  var facts = Facts { ..filed([house, house, shed]), in_force: 0 }
  enter(edit facts, 1, porch)
  expect facts.plan_sets == filed([porch, porch, shed]).plan_sets
  correct(edit facts, shed)
  expect facts.plan_sets == filed([shed, shed, shed]).plan_sets
}
