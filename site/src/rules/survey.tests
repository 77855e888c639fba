import ./facts { PlanSet }
import ./fixtures { facts_with, house, site_with, wing }
import ./plans { Fate }
import ./units

// Each set has the wing, and the house if it's given. The last is in force.
fn filed(houses: [Structure?]) -> Facts {
  plan_sets = houses.map(own => {
    PlanSet { note: "", plans: site_with([some(wing), own].filter_map(it => it)).plans }
  })

  Facts { ..facts_with([]), plan_sets, in_force: houses.size - 1 }
}

fn wide(width: units.Extent, fate: Fate = :kept) -> Structure { Structure { ..house, width, fate } }

test "the kind and each of the five measurements count, whether the structure is staying or going" {
  moved = each(
    Structure { ..house, left: 601 },
    Structure { ..house, front: 2199 },
    Structure { ..house, width: 3001 },
    Structure { ..house, depth: 3999 },
    Structure { ..house, height: 2601 },
    Structure { ..house, kind: :porch },
  )
  entered = Structure { ..moved, fate: each(:kept, :removed) }
  expect departures(filed([house, entered]))
    == [Departure { entered, surveyed: house, surveyed_in: 0 }]
}

test "the survey is in the first plans where the structure stands today" {
  expect departures(filed([none, wide(100, fate: :added), wide(200), wide(200)])) == []
  expect departures(filed([wide(100, fate: :removed), none, wide(200), wide(200)])).size == 1
  expect departures(filed([house, wide(100, fate: :added)])) == []
  expect departures(filed([house, Structure { ..house, name: "Cottage", fate: :removed }])) == []
}

test "an edit of the survey carries into the later sets that agreed with it, and no other edit does" {
  (going, other, new) = (wide(100, fate: :removed), wide(200), wide(100, fate: :added))
  var facts = Facts { ..filed([new, wide(100), going, other, new, none, wide(100)]), in_force: 1 }
  enter(edit facts, 1, Structure { ..wide(300), name: "Cottage" })
  expect facts.plan_sets
    == filed([
      new,
      Structure { ..wide(300), name: "Cottage" },
      wide(300, fate: :removed),
      other,
      new,
      none,
      wide(300),
    ]).plan_sets

  facts = Facts { ..filed([house, house, house]), in_force: 1 }
  enter(edit facts, 1, other)
  expect facts.plan_sets == filed([house, other, house]).plan_sets
}

test "a corrected survey is in every set where the structure stands today, earlier or later" {
  new = wide(100, fate: :added)
  var facts = Facts {
    ..filed([new, wide(100), wide(300), none, wide(200, fate: :removed)]),
    in_force: 2,
  }

  correct(edit facts, departures(facts)[0].entered)
  expect facts.plan_sets
    == filed([new, wide(300), wide(300), none, wide(300, fate: :removed)]).plan_sets
}

test "proposed work keeps the old structure only if the new one holds all of it, and is of its kind" {
  (entered, fate) = each(
    (Structure { ..house, height: 2601 }, Fate.kept),
    (Structure { ..house, left: 599, width: 3001, front: 2199, depth: 4001 }, Fate.kept),
    (Structure { ..house, width: 4000, height: 2599 }, Fate.removed),
    (Structure { ..house, left: 601, width: 4000 }, Fate.removed),
    (Structure { ..house, left: 599 }, Fate.removed),
    (Structure { ..house, front: 2201, depth: 5000 }, Fate.removed),
    (Structure { ..house, depth: 3999 }, Fate.removed),
    (Structure { ..house, kind: :accessory }, Fate.removed),
    (Structure { ..house, kind: :porch, height: 2601 }, Fate.removed),
  )
  var facts = filed([house, entered])
  propose(edit facts, departures(facts)[0])
  altered = Structure { ..entered, handle: "altered_house", name: "Altered House", fate: :added }
  expect facts.site().plans.structures == [wing, Structure { ..house, fate }, altered]
  expect facts.plan_sets[0] == filed([house]).plan_sets[0] and departures(facts) == []
}

test "a structure can be altered twice, and each alteration has a handle of its own" {
  var facts = filed([house, house])
  for width in [3100, 3200] {
    enter(edit facts, 1, wide(width))
    propose(edit facts, departures(facts)[0])
  }

  expect facts.site().plans.new_work().map(it => it.handle)
    == ["wing", "altered_house", "altered_house_2"]
}

test "a kind is carried and corrected as a measurement is" {
  (porch, shed) = (Structure { ..house, kind: :porch }, Structure { ..house, kind: :accessory })
  var facts = Facts { ..filed([house, house, shed]), in_force: 0 }
  enter(edit facts, 1, porch)
  expect facts.plan_sets == filed([porch, porch, shed]).plan_sets
  correct(edit facts, shed)
  expect facts.plan_sets == filed([shed, shed, shed]).plan_sets
}
