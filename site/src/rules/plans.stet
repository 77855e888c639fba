// What the applicant submits: a rectangular lot, and the structures on it.
import json { Json }
import ./code { Kind }
import ./ground { Rect, Spot }
import ./old_forms { LotBeforeInches, StructureBeforeInches }
import ./units { Distance, Extent, longest }

// The cases' names are in saved files. "Existing" is only what's kept: what's to be removed stands
// today too.
pub table Status | label: Str {
  kept           | "Existing"
  added          | "New"
  removed        | "To be removed"
}

pub data Lot { width: Extent, depth: Extent }

// `handle` names the structure in references. It stays the same when the structure is renamed, and
// from one set of plans to the next. `left` and `front` are its distances from those lot lines.
pub data Structure {
  key handle: Text,
  name: Text,
  status: Status,
  kind: Kind = :principal,
  left: Distance,
  front: Distance,
  width: Extent,
  depth: Extent,
  height: Extent,
}

pub data Plans is Json { lot: Lot, structures: List<Structure> }

pub Lot is Json {
  version = 2
  fn upgrade(take old: LotBeforeInches) -> Lot { old.upgraded() }
}

pub Structure is Json {
  version = 2
  status as "fate"
  fn upgrade(take old: StructureBeforeInches) -> Structure { old.upgraded() }
}

pub fn Lot.area(self) -> Int {
  claim result == @ground().area()

  @width * @depth
}

pub fn Lot.ground(self) -> Rect { Rect { left: 0, right: @width, front: 0, rear: @depth } }

pub fn Structure.footprint(self) -> Rect {
  Rect { left: @left, right: @left + @width, front: @front, rear: @front + @depth }
}

pub fn Structure.stands_today_as(self, handle: Str) -> Bool {
  @handle == handle and @status != :added
}

// Returns this structure with all that a survey has of the other: its kind and five measurements.
pub fn Structure.measured_as(self, other: Structure) -> Structure {
  claim (result.handle, result.name, result.status) == (@handle, @name, @status)
  claim result.footprint() == other.footprint() and result.height == other.height
  claim result.kind == other.kind

  Structure { ..other, handle: @handle, name: @name, status: @status }
}

pub fn Structure.agrees_with(self, other: Structure) -> Bool { @measured_as(other) == self }

// This covers the other's whole footprint, and is at least as tall.
pub fn Structure.encloses(self, other: Structure) -> Bool {
  claim result == (@height >= other.height and @footprint().encloses([other.footprint()]))

  (outer, inner) = (@footprint(), other.footprint())

  // Two opposite corners decide it.
  prove ground.covers([inner], Spot { x: inner.left, y: inner.front })
  prove ground.covers([inner], Spot { x: inner.right - 1, y: inner.rear - 1 })

  @height >= other.height
    and outer.left <= inner.left
    and inner.right <= outer.right
    and outer.front <= inner.front
    and inner.rear <= outer.rear
}

pub fn Plans.standing_today(self) -> List<Structure> {
  @structures.filter(it => it.status != :added)
}

pub fn Plans.standing_once_built(self) -> List<Structure> {
  @structures.filter(it => it.status != :removed)
}

pub fn Plans.new_work(self) -> List<Structure> { @structures.filter(it => it.status == :added) }

// No structure can reach beyond this, however far it runs over its lot lines.
pub const all_ground = Rect { left: 0, right: 2 * longest, front: 0, rear: 2 * longest }

pub fn covered_area(structures: [Structure]) -> Int {
  claim result == ground.spots_under(structures.map(it => it.footprint()), all_ground)

  ground.area_under(structures.map(it => it.footprint()))
}
