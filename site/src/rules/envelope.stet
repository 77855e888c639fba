// How one structure stands against the setbacks and the height limit.
import ./code { District, Standard }
import ./ground { Rect, Spot, covers }
import ./plans { Lot, Plans, Structure }

// Everything that a verdict depends on.
pub data Site { plans: Plans, district: District }

// Returns the ground that's clear of every required yard. A small lot may have none.
pub fn Site.buildable(self) -> Rect {
  Rect {
    left: @district.principal.side,
    right: @plans.lot.width - @district.principal.side,
    front: @district.principal.front,
    rear: @plans.lot.depth - @district.principal.rear,
  }
}

// Returns the structure's distance from a lot line, or its height. Coverage belongs to the whole
// lot, so one structure has no figure for it.
pub fn measure(structure: Structure, standard: Standard, lot: Lot) -> Int? {
  match standard {
    :front => Int(structure.front)
    :left => Int(structure.left)
    :right => lot.width - structure.left - structure.width
    :rear => lot.depth - structure.front - structure.depth
    :height => Int(structure.height)
    :coverage => none
  }
}

// The structure stands on this spot, and the spot is in a required yard or is built too high.
pub spec fn offends_at(site: Site, structure: Structure, standard: Standard, spot: Spot) -> Bool {
  is_under = structure.left <= spot.x < structure.left + structure.width
    and structure.front <= spot.y < structure.front + structure.depth
  is_under and match standard {
    :front => spot.y < site.district.principal.front
    :left => spot.x < site.district.principal.side
    :right => spot.x >= site.plans.lot.width - site.district.principal.side
    :rear => spot.y >= site.plans.lot.depth - site.district.principal.rear
    :height => structure.height > site.district.principal.height
    :coverage => false
  }
}

// Something at least this tall stands on the spot today.
pub spec fn is_built_up(site: Site, spot: Spot, height: Int) -> Bool {
  any other in site.plans.structures {
    other.fate != :added and other.height >= height and other.footprint().has(spot)
  }
}

// Returns the part of the footprint that breaks the standard, which is what the drawing hatches.
pub fn Site.crossing(self, structure: Structure, standard: Standard) -> Rect {
  claim every spot: Spot {
    result.has(spot) == offends_at(self, structure, standard, spot)
  }

  whole = structure.footprint()
  nothing = Rect { ..whole, right: whole.left }
  match standard {
    :front => Rect { ..whole, rear: min(whole.rear, @district.principal.front) }
    :left => Rect { ..whole, right: min(whole.right, @district.principal.side) }
    :right => Rect { ..whole, left: max(whole.left, @plans.lot.width - @district.principal.side) }
    :rear => Rect { ..whole, front: max(whole.front, @plans.lot.depth - @district.principal.rear) }
    :height => if structure.height > @district.principal.height { whole } else { nothing }
    :coverage => nothing
  }
}

// Returns the part of the crossing that makes matters worse, because nothing as tall stands there
// today. So extending or raising a wall in a yard counts, and rebuilding in place doesn't.
pub fn Site.new_crossing(self, structure: Structure, standard: Standard) -> List<Rect> {
  claim every spot: Spot {
    covers(result, spot)
      == (offends_at(self, structure, standard, spot)
        and not is_built_up(self, spot, structure.height))
  }

  claim every piece in result { not piece.is_empty() }

  // This gives other proofs a spot to point to.
  claim if result.first() is some(piece) { covers(result, Spot { x: piece.left, y: piece.front }) }

  as_tall = @plans.existing().filter(other => other.height >= structure.height)
  @crossing(structure, standard).without(as_tall.map(other => other.footprint()))
}
