// What the lot drawing says: its hatching and its dimensions, which come from the same exact
// figures as the table.
import ./code { Kind, Standard }
import ./compliance { Verdict, needs_variance_at }
import ./envelope { Site, measure, offends_at }
import ./ground { Rect, Spot }
import ./paper { Frame, Point, Scale }
import ./plans { Structure }
import ./tabulation

pub data Hatch { standard: Standard, ground: Rect, is_new: Bool }
pub data RoofHatch { excess: Int, is_new: Bool }

// A dimension runs from a wall to a lot line.
pub data Dimension { standard: Standard, wall: Point, line: Point, label: Text, verdict: Verdict }

spec fn is_hatched(all: [Hatch], standard: Standard, spot: Spot, is_new: Bool) -> Bool {
  any it in all {
    it.standard == standard and it.is_new == is_new and it.ground.has(spot)
  }
}

spec fn will_offend_at(site: Site, standard: Standard, spot: Spot) -> Bool {
  any it in site.plans.structures {
    it.status != :removed and offends_at(site, it, standard, spot)
  }
}

pub fn hatches(site: Site) -> List<Hatch> {
  // All that will stand in a required yard is hatched, and again as new if it needs the variance.
  claim every side: Standard {
    every spot: Spot {
      is_hatched(result, side, spot, false)
        == (side.is_setback() and will_offend_at(site, side, spot))
    }
  }

  claim every side: Standard {
    every spot: Spot {
      is_hatched(result, side, spot, true)
        == (side.is_setback() and needs_variance_at(site, side, spot))
    }
  }

  // The new crossings come last, so they're drawn over the old.
  claim every at in 1..result.size {
    if result[at - 1].is_new { result[at].is_new }
  }

  code.setbacks.flat_map(side => hatching(site, side, is_new: false))
    + code.setbacks.flat_map(side => hatching(site, side, is_new: true))
}

fn hatching(site: Site, side: Standard, is_new: Bool) -> List<Hatch> {
  claim every it in result { it.standard == side and it.is_new == is_new }
  claim every spot: Spot {
    is_hatched(result, side, spot, is_new)
      == if is_new { needs_variance_at(site, side, spot) } else { will_offend_at(site, side, spot) }
  }

  rects = if is_new { compliance.new_ground(site, side) } else { crossings(site, side) }
  rects.map(rect => Hatch { standard: side, ground: rect, is_new })
}

fn crossings(site: Site, side: Standard) -> List<Rect> {
  claim every spot: Spot {
    ground.covers(result, spot) == will_offend_at(site, side, spot)
  }

  site.standing_once_built(side).map(it => site.crossing(it, side)).filter(it => not it.is_empty())
}

// Returns the hatching for the top of one of the site's structures, if it will be too high.
pub fn roof_hatch(site: Site, structure: Structure) -> RoofHatch? {
  spec own_limit = site.district.limits(structure.kind).height
  claim (result is none) == (structure.status == :removed or structure.height <= own_limit)
  claim if result is some(hatch) {
    hatch.excess == structure.height - own_limit
      and hatch.is_new == compliance.worsens(site, structure, structure.kind.height())
  }

  standard = structure.kind.height()
  if structure.status == :removed or site.crossing(structure, standard).is_empty() { return none }
  RoofHatch {
    excess: structure.height - site.district.limit(standard),
    is_new: structure.status == :added and not site.new_crossing(structure, standard).is_empty(),
  }
}

// A setback is dimensioned to the nearest wall, and to the new work if that needs a variance. To
// keep the plan readable, Accessory's and Porch's are left out where they comply.
pub fn dimensions(site: Site) -> List<Dimension> {
  claim every it in result { is_in_the_table(site, it) }
  claim every side in code.setbacks {
    if compliance.verdict(site, side) == :variance {
      any it in result {
        it.standard == side
          and it.verdict == :variance
          and it.label == side.show(compliance.sought(site, side))
      }
    }
  }

  claim every side in code.setbacks { has_nearest_wall(result, site, side) }

  code.setbacks.flat_map(side => dimensions_of(site, side))
}

// The table has a row for the same setback, with the same figure and the same verdict.
spec fn is_in_the_table(site: Site, drawn: Dimension) -> Bool {
  any row in tabulation.rows(site, drawn.standard) {
    row.verdict == drawn.verdict and drawn.standard.reads_as(drawn.label, row.proposed)
  }
}

spec fn has_nearest_wall(all: [Dimension], site: Site, side: Standard) -> Bool {
  is_owed = side.kind == :principal or compliance.verdict(site, side) != :complies
  if is_owed and compliance.proposed(site, side) is some(nearest) {
    any it in all { it.standard == side and it.label == side.show(nearest) }
  }
}

fn dimensions_of(site: Site, side: Standard) -> List<Dimension> {
  require side.is_setback()
  claim every it in result { it.standard == side and is_in_the_table(site, it) }
  claim if compliance.verdict(site, side) == :variance {
    result.first() is some(it)
      and it.verdict == :variance
      and it.label == side.show(compliance.sought(site, side))
  }

  claim has_nearest_wall(result, site, side)

  if side.kind != :principal and compliance.verdict(site, side) == :complies { return [] }
  nearest = compliance.proposed(site, side) else return []
  sought = compliance.sought(site, side) else nearest
  main = dimension(site, side, sought, compliance.verdict(site, side))
  if nearest == sought { return [main] }
  proof tabulation.a_nearer_wall_has_its_row(site, side)
  [main, dimension(site, side, nearest, :existing)]
}

fn dimension(site: Site, side: Standard, distance: Int, verdict: Verdict) -> Dimension {
  claim result.standard == side
    and result.verdict == verdict
    and result.label == side.show(distance)

  scale = Scale(site)
  among = if verdict == :variance {
    compliance.offenders(site, side)
  } else {
    site.standing_once_built(side)
  }

  structure = among.first_where(it => measure(it, side, site.plans.lot) == distance)
    else panic("a setback is always some structure's")
  frame = scale.frame(structure.footprint())
  along = along_wall(structure.kind)
  wall = on_edge(frame, side, Point {
    x: frame.x + frame.width * along,
    y: frame.y + frame.height * along,
  })

  line = on_edge(scale.frame(site.plans.lot.ground()), side, wall)
  Dimension { standard: side, wall, line, label: side.show(distance), verdict }
}

// Returns the point on one of the frame's sides that's in line with `across`.
fn on_edge(frame: Frame, side: Standard, across: Point) -> Point {
  match side.measure {
    :left => Point { ..across, x: frame.x }
    :right => Point { ..across, x: frame.x + frame.width }
    :rear => Point { ..across, y: frame.y }
    else => Point { ..across, y: frame.y + frame.height }
  }
}

// The kinds are dimensioned from different parts of a wall, or a porch that's centered on the house
// would share the house's line.
table along_wall(kind: Kind) -> F64 {
  :principal => 0.5
  :accessory => 0.75
  :porch     => 0.25
}

// Returns the Existing structures that new work would hide, at least in part.
pub fn built_over(site: Site) -> List<Structure> {
  new_work = site.plans.new_work()
  site.plans.structures.filter(it => {
    it.status == :kept
      and new_work.any(work => not work.footprint().overlap(it.footprint()).is_empty())
  })
}
