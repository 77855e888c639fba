// An invented town's code, and three cases to try the editor on.
import time
import ./cabinet { Cabinet }
import ./code { District, Kind, Limits }
import ./facts { Facts, PlanSet }
import ./paragraph { Place }
import ./plans { Lot, Plans, Status, Structure }
import ./report { Details, Report }
import ./units { ft }
import ./writing { Writing, analysis, existing_breaches, recommendation }

pub const districts: List<District> = [
  District {
    name: "R-1 Village",
    principal: Limits { front: ft(20), side: ft(8), rear: ft(25), height: ft(30) },
    accessory: Limits { front: ft(40), side: ft(3), rear: ft(5), height: ft(15) },
    porch: Limits { front: ft(14), side: ft(5), rear: ft(15), height: ft(12) },
    coverage: 30_00,
    counts_porches: false,
  },
  District {
    name: "R-2 Orchard",
    principal: Limits { front: ft(30), side: ft(12), rear: ft(35), height: ft(32) },
    accessory: Limits { front: ft(50), side: ft(10), rear: ft(20), height: ft(25) },
    porch: Limits { front: ft(22), side: ft(10), rear: ft(25), height: ft(14) },
    coverage: 22_00,
  },
  District {
    name: "M-1 Millrace",
    principal: Limits { front: ft(5), side: ft(4), rear: ft(15), height: ft(40) },
    accessory: Limits { front: ft(20), side: ft(2), rear: ft(3), height: ft(18) },
    porch: Limits { front: ft(2), side: ft(2), rear: ft(10), height: ft(14) },
    coverage: 55_00,
  },
]

pub fn all() -> List<Report> { [quince_lane(), tannery_row(), orchard_road()] }

pub fn in_cabinet() -> Cabinet { Cabinet { reports: all().map(it => it.saved()), open: 0 } }

// The plans shrink until a breach goes away, and then trade their last one for another.
pub fn quince_lane() -> Report {
  lot = Lot { width: ft(64), depth: ft(110) }
  standing: List<Structure> = [
    structure("House", :kept, (ft(5.5), ft(22)), (ft(30), ft(38), ft(27))),
    structure("Garage", :kept, (ft(42), ft(44)), (ft(13), ft(22), ft(13)), kind: :accessory),
    structure("Shed", :removed, (ft(52), ft(74)), (ft(10), ft(8), ft(9)), kind: :accessory),
  ]
  addition = structure("Addition", :added, (ft(11), ft(60)), (ft(24), ft(31.5), ft(16)))
  sets: List<PlanSet> = [
    plan_set("As first filed", lot, standing + [addition]),
    plan_set(
      "Addition shortened after the neighbors' meeting",
      lot,
      standing + [Structure { ..addition, depth: ft(27) }],
    ),
    plan_set(
      "Addition pulled out of the rear yard and built upward",
      lot,
      standing + [Structure { ..addition, depth: ft(22), height: ft(32.5) }],
    ),
  ]
  details = Details {
    number: "V-27-004",
    address: "14 Quince Lane",
    applicant: "Marit and Owen Adeyemi",
    project: "A bedroom and bath at the rear of the house",
    planner: "R. Castellano",
    hearing: time.Date.parse("2027-02-09"),
  }

  written_up(details, Facts { districts, zoned: 0, plan_sets: sets, in_force: 0 }, quince_words)
}

const quince_words: List<(Place, Text)> = [
  (
    analysis,
    "The lot is @lot.width wide and @lot.depth deep, on a street of houses built in the 1920s. It backs onto the town's drainage reserve.",
  ),
  (
    analysis,
    "The addition would measure @addition.width by @addition.depth and stand @addition.rear from the rear line, where the code asks for @rear.limit.",
  ),
  (
    analysis,
    "With the shed gone, buildings would cover @lot.covered of the lot's @lot.area, or @coverage.proposed.",
  ),
  (
    existing_breaches,
    "The house has stood @house.left from the left line since before the code was adopted.",
  ),
  (
    :finding(:rear, :hardship),
    "Ledge rises to the surface between the house and the garage, so the rear is the only place to build without blasting.",
  ),
  (
    :finding(:rear, :character),
    "The @rear.new_area that would enter the rear yard face the reserve, where no house can be built.",
  ),
  (
    :finding(:rear, :minimum),
    "Relief of @rear.relief leaves just enough room to turn a wheelchair in both the bedroom and the bath.",
  ),
  (
    :condition(:rear),
    "No part of the addition shall stand nearer than @rear.sought to the rear line, as certified by a surveyor.",
  ),
  (
    :finding(:coverage, :hardship),
    "The old stair is too narrow for a lift, so accessible rooms have to be on the ground.",
  ),
  (
    :finding(:coverage, :character),
    "Coverage of @coverage.proposed is within the range of the other lots on the lane.",
  ),
  (
    :finding(:coverage, :minimum),
    "Removing the shed gives back @shed.area, and nothing else on the lot can be spared.",
  ),
  (:condition(:coverage), "Water from the new roof shall drain to a dry well on the lot."),
  (
    recommendation,
    "Staff recommends that the board grant relief from @report.variances, subject to the conditions above.",
  ),
]

// Both breaches are so small that ordinary rounding would hide them.
pub fn tannery_row() -> Report {
  filed = plan_set("As first filed", Lot { width: ft(45), depth: ft(80) }, [
    structure("Workshop", :kept, (ft(4), ft(2)), (ft(36), ft(40), ft(24))),
    structure("Lofts", :added, (ft(4), ft(20)), (ft(36), ft(22), ft(40.25))),
    structure("Stair hall", :added, (ft(4), ft(42)), (ft(23.48), ft(23), ft(36))),
  ])
  details = Details {
    number: "V-27-005",
    address: "3 Tannery Row",
    applicant: "Millrace Bindery",
    project: "Two lofts above the workshop, and a stair hall behind it",
    planner: "R. Castellano",
    hearing: time.Date.parse("2027-02-09"),
  }

  written_up(details, Facts { districts, zoned: 2, plan_sets: [filed], in_force: 0 }, [
    (
      analysis,
      "The application rounds the coverage down to 55%. In fact buildings would cover @lot.covered of @lot.area, which is @coverage.proposed.",
    ),
  ])
}

// Rebuilding in place needs no variance, until the new roof is higher than the old one.
pub fn orchard_road() -> Report {
  lot = Lot { width: ft(120), depth: ft(130) }
  standing: List<Structure> = [
    structure("Farmhouse", :kept, (ft(22), ft(24)), (ft(42), ft(34), ft(29))),
    structure("Barn", :removed, (ft(88), ft(74)), (ft(26), ft(40), ft(20)), kind: :accessory),
  ]
  studio = structure("Studio", :added, (ft(88), ft(88)), (ft(26), ft(26), ft(20)), kind: :accessory)
  sets: List<PlanSet> = [
    plan_set("As first filed", lot, standing + [studio]),
    plan_set(
      "Studio roof raised for a north light",
      lot,
      standing + [Structure { ..studio, height: ft(24) }],
    ),
  ]
  details = Details {
    number: "V-27-006",
    address: "220 Orchard Road",
    applicant: "Tomas Lindqvist",
    project: "A studio on the footings of the old barn",
    planner: "R. Castellano",
    hearing: time.Date.parse("2027-03-09"),
  }

  written_up(details, Facts { districts, zoned: 1, plan_sets: sets, in_force: 0 }, [
    (
      analysis,
      "The barn is @barn.height high and beyond repair. The studio would reuse its footings, and be @studio.height high.",
    ),
  ])
}

// `corner` is from the left and front lines, and `size` is the width, depth and height.
fn structure(
  name: Str,
  status: Status,
  corner: (Int, Int),
  size: (Int, Int, Int),
  kind: Kind = :principal,
) -> Structure {
  (left, front) = corner
  (width, depth, height) = size
  handle = name.lower_ascii().replace(" ", "_")
  Structure { handle, name, status, kind, left, front, width, depth, height }
}

fn plan_set(note: Str, lot: Lot, structures: List<Structure>) -> PlanSet {
  PlanSet { note, plans: Plans { lot, structures } }
}

fn written_up(details: Details, facts: Facts, words: [(Place, Text)]) -> Report {
  var writing = Writing()
  for (place, text) in words {
    id = if place is :finding(_, _) { writing.at(place)[0].id } else { writing.add(place) }
    writing.write(id, text, facts.site())
  }

  Report(details, facts, writing)
}
