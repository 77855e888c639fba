// A site for the rules' tests: a 60 by 100 foot lot, whose house is 2 feet into the left yard.
import ./code { District, Kind, Limits }
import ./envelope { Site }
import ./facts { Facts, PlanSet }
import ./plans { Lot, Plans, Status, Structure }
import ./units { ft }

pub const district = District {
  name: "R-1",
  principal: Limits { front: ft(20), side: ft(8), rear: ft(25), height: ft(30) },
  accessory: Limits { front: ft(40), side: ft(3), rear: ft(5), height: ft(15) },
  porch: Limits { front: ft(14), side: ft(6), rear: ft(16), height: ft(12) },
  coverage: 3000,
}

pub const house = Structure {
  handle: "house",
  name: "House",
  status: :kept,
  left: ft(6),
  front: ft(22),
  width: ft(30),
  depth: ft(40),
  height: ft(26),
}

// This is 5 feet into the rear yard.
pub const wing = Structure {
  handle: "wing",
  name: "Wing",
  status: :added,
  left: ft(10),
  front: ft(62),
  width: ft(20),
  depth: ft(18),
  height: ft(14),
}

// `feet` has the width, depth and height, and then the distances from the left and the front.
pub fn built(name: Str, kind: Kind, status: Status, feet: [Int; 5]) -> Structure {
  [width, depth, height, left, front] = feet.map(it => it * units.foot) else panic("there are five")
  Structure { handle: name.lower_ascii(), name, kind, status, width, depth, height, left, front }
}

// Nearly everything here is in a required yard of R-2 Orchard.
pub const crowded = Plans {
  lot: Lot { width: ft(25), depth: ft(55) },
  structures: [
    built("House", :principal, :kept, [18, 20, 10, 3, 8]),
    built("Addition", :principal, :added, [18, 6, 10, 3, 28]),
    built("Garage", :accessory, :kept, [14, 12, 10, 2, 40]),
    built("Shed", :accessory, :added, [6, 8, 10, 17, 42]),
    built("Porch", :porch, :kept, [18, 5, 10, 3, 3]),
    built("Steps", :porch, :added, [4, 2, 10, 10, 1]),
    built("Deck", :porch, :added, [18, 4, 10, 3, 34]),
  ],
}

pub fn site_with(structures: List<Structure>) -> Site {
  Site { plans: Plans { lot: Lot { width: ft(60), depth: ft(100) }, structures }, district }
}

pub fn facts_with(structures: List<Structure>) -> Facts {
  Facts {
    districts: [district],
    zoned: 0,
    plan_sets: [PlanSet { note: "", plans: site_with(structures).plans }],
    in_force: 0,
  }
}
