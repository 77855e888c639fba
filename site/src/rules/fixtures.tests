// A site for the rules' tests: a 60 by 100 foot lot, whose house is 2 feet into the left yard.
import ./code { District, Limits }
import ./envelope { Site }
import ./facts { Facts, PlanSet }
import ./plans { Lot, Plans, Structure }

pub const district = District {
  name: "R-1",
  principal: Limits { front: 2000, side: 800, rear: 2500, height: 3000 },
  accessory: Limits { front: 4000, side: 300, rear: 500, height: 1500 },
  porch: Limits { front: 1400, side: 600, rear: 1600, height: 1200 },
  coverage: 3000,
}

pub const house = Structure {
  handle: "house",
  name: "House",
  fate: :kept,
  left: 600,
  front: 2200,
  width: 3000,
  depth: 4000,
  height: 2600,
}

// This is 5 feet into the rear yard.
pub const wing = Structure {
  handle: "wing",
  name: "Wing",
  fate: :added,
  left: 1000,
  front: 6200,
  width: 2000,
  depth: 1800,
  height: 1400,
}

pub fn site_with(structures: List<Structure>) -> Site {
  Site { plans: Plans { lot: Lot { width: 6000, depth: 10_000 }, structures }, district }
}

pub fn facts_with(structures: List<Structure>) -> Facts {
  Facts {
    districts: [district],
    zoned: 0,
    plan_sets: [PlanSet { note: "", plans: site_with(structures).plans }],
    in_force: 0,
  }
}
