// A structure's survey is its kind and measurements in the first plans where it stands today. If
// later plans give it others, only the planner knows whether that's a corrected survey or proposed
// work.
import ./facts { Facts }
import ./plans { Status, Structure }

spec fn stands_in(facts: Facts, at: Int, handle: Str) -> Bool {
  any it in facts.plan_sets[at].plans.structures { it.handle == handle and it.status != :added }
}

spec fn is_surveyed_in(facts: Facts, at: Int, handle: Str) -> Bool {
  stands_in(facts, at, handle) and every earlier in 0..at { not stands_in(facts, earlier, handle) }
}

spec fn measure_alike(a: Structure, b: Structure) -> Bool {
  a.kind == b.kind
    and (a.left, a.front, a.width, a.depth, a.height)
      == (b.left, b.front, b.width, b.depth, b.height)
}

// Each structure that stands today in the plans in force is as it was surveyed.
pub spec fn is_kept_to(facts: Facts) -> Bool {
  every it in facts.site().plans.structures {
    every at, filed in facts.plan_sets {
      if it.status != :added and is_surveyed_in(facts, at, it.handle) {
        every surveyed in filed.plans.structures {
          if surveyed.handle == it.handle and surveyed.status != :added {
            measure_alike(it, surveyed)
          }
        }
      }
    }
  }
}

// `surveyed_in` is the position of the plans that have the survey.
pub data Departure { entered: Structure, surveyed: Structure, surveyed_in: Int }

fn first_plans_with(facts: Facts, handle: Str) -> Int? {
  claim every at in 0..facts.plan_sets.size { (result == at) == is_surveyed_in(facts, at, handle) }
  claim if result is some(at) { 0 <= at < facts.plan_sets.size }

  facts.plan_sets.find_where(filed => filed.plans.structures.any(it => it.stands_today_as(handle)))
}

// Returns the structures that differ from their surveys in the plans in force.
pub fn departures(facts: Facts) -> List<Departure> {
  claim result.is_empty() == is_kept_to(facts)
  claim every it in result {
    facts.site().plans.standing_today().has(it.entered)
      and is_surveyed_in(facts, it.surveyed_in, it.entered.handle)
      and facts.plan_sets[it.surveyed_in].plans.standing_today().has(it.surveyed)
      and it.surveyed.handle == it.entered.handle
      and not measure_alike(it.entered, it.surveyed)
  }

  facts.site().plans.standing_today().flat_map(entered => {
    surveyed_in =
      first_plans_with(facts, entered.handle) else panic("it stands in the plans in force")
    facts.plan_sets[surveyed_in].plans.structures
      .filter(it => it.stands_today_as(entered.handle) and not it.agrees_with(entered))
      .map(surveyed => Departure { entered, surveyed, surveyed_in })
  })
}

// Puts `entered` in place of a structure of the plans in force. If that was the survey, the later
// sets that agreed with it follow.
pub fn enter(edit facts: Facts, position: Int, entered: Structure) {
  spec was = (old facts).site().plans.structures[position]
  claim differs_only_in_structures(facts, old facts)
  claim every at, filed in (old facts).plan_sets {
    every place, it in filed.plans.structures {
      follows = is_surveyed_in(old facts, facts.in_force, was.handle)
        and at > facts.in_force
        and it.stands_today_as(was.handle)
        and measure_alike(it, was)
      facts.plan_sets[at].plans.structures[place]
        == if at == facts.in_force and place == position {
          entered
        } else if follows {
          it.measured_as(entered)
        } else {
          it
        }
    }
  }

  before = copy facts.plans().structures[position]
  if first_plans_with(facts, before.handle) == facts.in_force {
    remeasure(
      edit facts,
      facts.in_force + 1,
      entered,
      it => it.stands_today_as(before.handle) and it.agrees_with(before),
    )
  }

  facts.plans().structures[position] = entered
}

// The survey was wrong, so every set in which the structure stands today gets what was entered.
pub fn correct(edit facts: Facts, entered: Structure) {
  claim differs_only_in_structures(facts, old facts)
  claim every at, filed in (old facts).plan_sets {
    every place, it in filed.plans.structures {
      facts.plan_sets[at].plans.structures[place]
        == if it.stands_today_as(entered.handle) { it.measured_as(entered) } else { it }
    }
  }

  remeasure(edit facts, 0, entered, it => it.stands_today_as(entered.handle))
}

// The survey was right, so it's put back, and what was entered becomes new work.
pub fn propose(edit facts: Facts, departure: Departure) {
  claim facts.in_force == (old facts).in_force
    and facts.plan_sets.size == (old facts).plan_sets.size
  claim every at, filed in (old facts).plan_sets {
    at == facts.in_force or facts.plan_sets[at] == filed
  }

  claim shows_as_new_work(
    facts.site().plans.structures,
    (old facts).site().plans.structures,
    departure,
  )

  (entered, surveyed) = (departure.entered, departure.surveyed)
  is_built_over = entered.kind == surveyed.kind and entered.encloses(surveyed)
  status: Status = if is_built_over { :kept } else { :removed }
  restored = Structure { ..entered.measured_as(surveyed), status }
  facts.plans().structures =
    facts.plans().structures.map(it => if it == entered { restored } else { it })

  facts.add_structure("Altered {entered.name}")
  edit structures = facts.plans().structures
  structures[structures.size - 1] = structures[structures.size - 1].measured_as(entered)
}

spec fn shows_as_new_work(after: [Structure], before: [Structure], departure: Departure) -> Bool {
  (entered, surveyed) = (departure.entered, departure.surveyed)
  after.size == before.size + 1
    and after[before.size].status == :added
    and measure_alike(after[before.size], entered)
    and every at, it in before {
      if it == entered {
        after[at].stands_today_as(it.handle)
          and measure_alike(after[at], surveyed)
          and (after[at].status == :kept)
            == (entered.kind == surveyed.kind and entered.encloses(surveyed))
      } else {
        after[at] == it
      }
    }
}

// Gives the kind and measurements of `model` to the chosen structures, in each set from `first` on.
fn remeasure(
  edit facts: Facts,
  first: Int,
  model: Structure,
  is_chosen: pure fn(Structure) -> Bool,
) {
  for at in first..facts.plan_sets.size {
    edit plans = facts.plan_sets[at].plans
    plans.structures =
      plans.structures.map(it => if is_chosen(it) { it.measured_as(model) } else { it })
  }
}

// The code, the notes and the lots are as they were, and so is the number of structures in each
// set.
spec fn differs_only_in_structures(facts: Facts, before: Facts) -> Bool {
  facts == Facts { ..before, plan_sets: facts.plan_sets }
    and facts.plan_sets.size == before.plan_sets.size
    and every at, was in before.plan_sets {
      filed = facts.plan_sets[at]
      (filed.note, filed.plans.lot, filed.plans.structures.size)
        == (was.note, was.plans.lot, was.plans.structures.size)
    }
}
