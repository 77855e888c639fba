// A structure's survey is its measurements in the first plans where it stands today. If later plans
// give it others, only the planner knows whether that's a corrected survey or proposed work.
import ./facts { Facts }
import ./plans { Structure }

spec fn stands_in(facts: Facts, at: Int, handle: Str) -> Bool {
  any it in facts.plan_sets[at].plans.structures { it.handle == handle and it.fate != :added }
}

spec fn is_surveyed_in(facts: Facts, at: Int, handle: Str) -> Bool {
  stands_in(facts, at, handle) and every earlier in 0..at { not stands_in(facts, earlier, handle) }
}

spec fn measure_alike(a: Structure, b: Structure) -> Bool {
  (a.left, a.front, a.width, a.depth, a.height) == (b.left, b.front, b.width, b.depth, b.height)
}

// Each structure that stands today in the plans in force has the measurements of its survey.
pub spec fn is_kept_to(facts: Facts) -> Bool {
  every it in facts.site().plans.structures {
    every at, filed in facts.plan_sets {
      if it.fate != :added and is_surveyed_in(facts, at, it.handle) {
        every surveyed in filed.plans.structures {
          if surveyed.handle == it.handle and surveyed.fate != :added {
            measure_alike(it, surveyed)
          }
        }
      }
    }
  }
}
