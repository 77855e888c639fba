// How one structure stands against the setbacks and the height limit.
import ./code { District, Kind, Standard }
import ./ground { Rect, Spot, covers }
import ./plans { Lot, Plans, Structure }
import ./units

// Everything that a verdict depends on.
pub data Site { plans: Plans, district: District }

// Principal always has its rows and references. Another kind has them while it's in the plans.
pub fn Site.has_rows_for(self, kind: Kind) -> Bool {
  kind == :principal or @plans.structures.any(it => it.kind == kind)
}

pub fn Site.kinds(self) -> List<Kind> { Kind.all.filter(it => @has_rows_for(it)) }

pub fn Site.is_held_to(self, standard: Standard) -> Bool {
  @has_rows_for(standard.kind else return true)
}

pub fn Site.standards(self) -> List<Standard> {
  claim every standard: Standard { result.has(standard) == @is_held_to(standard) }

  Standard.all.filter(it => @is_held_to(it))
}

// Some length, such as 18'7", has no end in decimal feet.
pub fn Site.has_uneven_inches(self) -> Bool {
  lengths: List<Int> = [Int(@plans.lot.width), Int(@plans.lot.depth)]
  limits = @standards().filter(it => it != :coverage).map(it => @district.limit(it))
  built = @plans.structures.flat_map(it => [Int(it.left), it.front, it.width, it.depth, it.height])
  (lengths + limits + built).any(it => it % units.hundredth != 0)
}

// A standard is judged as if the structures that count toward it were alone on the lot.
pub fn Site.counts(self, structure: Structure, standard: Standard) -> Bool {
  kind = standard.kind else return structure.kind != :porch or @district.counts_porches
  structure.kind == kind
}

// Coverage takes in every structure, apart from porches where the district doesn't count them.
pub proof fn only_porches_are_left_out(site: Site, structure: Structure) {
  spec is_counted = site.plans.structures.has(structure)
    and (site.district.counts_porches or structure.kind != :porch)
  claim site.standing_today(:coverage).has(structure) == (is_counted and structure.status != :added)
  claim site.standing_once_built(:coverage).has(structure)
    == (is_counted and structure.status != :removed)
}

// A case that was saved before there were kinds has only Principal structures. So it has the same
// six standards, and each takes in all that it did.
pub proof fn principal_alone_is_as_before(site: Site) {
  require every it in site.plans.structures { it.kind == :principal }
  claim site.standards() == [:front, :left, :right, :rear, :height, :coverage]
  claim every standard in site.standards() {
    every it in site.plans.structures { site.counts(it, standard) }
  }
}

// There's a porch, and coverage doesn't count it.
pub fn Site.leaves_porches_out(self) -> Bool {
  claim result == any it in @plans.structures { not @counts(it, :coverage) }

  @has_rows_for(:porch) and not @district.counts_porches
}

pub fn Site.standing_today(self, standard: Standard) -> List<Structure> {
  @plans.structures.filter(it => it.status != :added and @counts(it, standard))
}

pub fn Site.standing_once_built(self, standard: Standard) -> List<Structure> {
  @plans.structures.filter(it => it.status != :removed and @counts(it, standard))
}

// Returns the ground that's clear of all of a kind's required yards. A small lot may have none.
pub fn Site.buildable(self, kind: Kind) -> Rect {
  limits = @district.limits(kind)
  Rect {
    left: limits.side,
    right: @plans.lot.width - limits.side,
    front: limits.front,
    rear: @plans.lot.depth - limits.rear,
  }
}

// Returns the structure's distance from a lot line, or its height. Coverage belongs to the whole
// lot, so one structure has no figure for it.
pub fn measure(structure: Structure, standard: Standard, lot: Lot) -> Int? {
  match standard.measure {
    :front => Int(structure.front)
    :left => Int(structure.left)
    :right => lot.width - structure.left - structure.width
    :rear => lot.depth - structure.front - structure.depth
    :height => Int(structure.height)
    :coverage => none
  }
}

// The standard is for the structure's kind, and the structure stands on this spot, which is in one
// of that kind's required yards or is built too high.
pub spec fn offends_at(site: Site, structure: Structure, standard: Standard, spot: Spot) -> Bool {
  limits = site.district.limits(structure.kind)
  is_under = structure.left <= spot.x < structure.left + structure.width
    and structure.front <= spot.y < structure.front + structure.depth
  standard.kind == structure.kind and is_under and match standard.measure {
    :front => spot.y < limits.front
    :left => spot.x < limits.side
    :right => spot.x >= site.plans.lot.width - limits.side
    :rear => spot.y >= site.plans.lot.depth - limits.rear
    :height => structure.height > limits.height
    :coverage => false
  }
}

// Something of the same kind as the work, and at least as tall, stands on the spot today.
pub spec fn is_built_up(site: Site, spot: Spot, work: Structure) -> Bool {
  any other in site.plans.structures {
    other.status != :added
      and other.kind == work.kind
      and other.height >= work.height
      and other.footprint().has(spot)
  }
}

// Returns the part of the footprint that breaks the standard, which is what the drawing hatches.
pub fn Site.crossing(self, structure: Structure, standard: Standard) -> Rect {
  claim every spot: Spot {
    result.has(spot) == offends_at(self, structure, standard, spot)
  }

  whole = structure.footprint()
  nothing = Rect { ..whole, right: whole.left }
  if standard.kind != structure.kind { return nothing }
  limits = @district.limits(structure.kind)
  match standard.measure {
    :front => Rect { ..whole, rear: min(whole.rear, limits.front) }
    :left => Rect { ..whole, right: min(whole.right, limits.side) }
    :right => Rect { ..whole, left: max(whole.left, @plans.lot.width - limits.side) }
    :rear => Rect { ..whole, front: max(whole.front, @plans.lot.depth - limits.rear) }
    :height => if structure.height > limits.height { whole } else { nothing }
    :coverage => nothing
  }
}

// Returns the part of the crossing that makes matters worse, because nothing of its kind and as
// tall stands there today. So extending or raising a wall in a yard counts, and rebuilding in place
// doesn't.
pub fn Site.new_crossing(self, structure: Structure, standard: Standard) -> List<Rect> {
  claim every spot: Spot {
    covers(result, spot)
      == (offends_at(self, structure, standard, spot) and not is_built_up(self, spot, structure))
  }

  claim every piece in result { not piece.is_empty() }

  // This gives other proofs a spot to point to.
  claim if result.first() is some(piece) { covers(result, Spot { x: piece.left, y: piece.front }) }

  as_tall = @plans.standing_today()
    .filter(other => other.kind == structure.kind and other.height >= structure.height)
  @crossing(structure, standard).without(as_tall.map(other => other.footprint()))
}
