// Every form in which the editor has saved a case, and what opens it. The newest is first, and each
// also lacks what those above it lack. golden/ has a real file of three of them.
//
// These two are converted as they're read, by the types in this file:
//
// - Before inches (before_inches.json). Lengths were in hundredths of a foot. Paragraphs still
//   record areas in that unit, by `figures.exact_areas`, or they'd all be flagged.
// - Before kinds (before_kinds.json). A district had one set of limits, and there were findings for
//   only six standards. A structure had no kind, and is read as Principal. Nor did a paragraph's
//   readings, which get theirs from `Paragraph.catch_up`.
//
// The older ones go through those conversions too, and differ only in what a paragraph records.
// They open with the flags that they had, and `Paragraph.catch_up` fills in what's missing just
// before the next revision:
//
// - Before statuses. A reading didn't have the status of the structure that it measured.
// - Before snapshots. A typed-out measurement watched only the figures that it matched.
// - Before sizes could cite. The @ of "24x@addition.depth" began no reference, and had no reading.
// - Before findings watched the new work. They didn't record the figure sought, or which structures
//   need the variance.
// - Before shorthand (before_shorthand.json). "1,140 sf" and "50'" weren't noticed at all.
//
// A case in any form may say that it's final, and not be ready by today's rules. `SavedCase.open`
// opens that as a draft.
import json { Json }
import ./code { Criterion, District, Kind, Limits, Standard }
import ./paragraph { Paragraph, Place }
import ./plans { Lot, Status, Structure }
import ./units { Share, hundredth }
import ./writing { Section, Writing }

type DistanceInHundredths = Int where 0 <= it <= 1_000_000
type ExtentInHundredths = Int where 1 <= it <= 1_000_000

pub data LotBeforeInches is Json { width: ExtentInHundredths, depth: ExtentInHundredths }

pub fn LotBeforeInches.upgraded(self) -> Lot {
  claim (result.width, result.depth) == (3 * @width, 3 * @depth)

  Lot { width: @width * hundredth, depth: @depth * hundredth }
}

pub data StructureBeforeInches {
  key handle: Text,
  name: Text,
  status: Status,
  kind: Kind = :principal,
  left: DistanceInHundredths,
  front: DistanceInHundredths,
  width: ExtentInHundredths,
  depth: ExtentInHundredths,
  height: ExtentInHundredths,
}

pub StructureBeforeInches is Json { status as "fate" }

pub fn StructureBeforeInches.upgraded(self) -> Structure {
  claim (result.handle, result.name, result.status, result.kind) == (@handle, @name, @status, @kind)
  claim (result.left, result.front, result.width, result.depth, result.height)
    == (3 * @left, 3 * @front, 3 * @width, 3 * @depth, 3 * @height)

  Structure {
    handle: @handle,
    name: @name,
    status: @status,
    kind: @kind,
    left: @left * hundredth,
    front: @front * hundredth,
    width: @width * hundredth,
    depth: @depth * hundredth,
    height: @height * hundredth,
  }
}

pub data LimitsBeforeInches is Json {
  front: DistanceInHundredths,
  side: DistanceInHundredths,
  rear: DistanceInHundredths,
  height: DistanceInHundredths,
}

pub fn LimitsBeforeInches.upgraded(self) -> Limits {
  claim (result.front, result.side, result.rear, result.height)
    == (3 * @front, 3 * @side, 3 * @rear, 3 * @height)

  Limits {
    front: @front * hundredth,
    side: @side * hundredth,
    rear: @rear * hundredth,
    height: @height * hundredth,
  }
}

pub data DistrictBeforeKinds is Json {
  name: Text,
  front: DistanceInHundredths,
  side: DistanceInHundredths,
  rear: DistanceInHundredths,
  height: DistanceInHundredths,
  coverage: Share,
}

pub fn DistrictBeforeKinds.upgraded(self) -> District {
  claim every kind: Kind {
    own = result.limits(kind)
    (own.front, own.side, own.rear, own.height) == (3 * @front, 3 * @side, 3 * @rear, 3 * @height)
  }

  claim result.name == @name and result.coverage == @coverage and result.counts_porches

  limits =
    LimitsBeforeInches { front: @front, side: @side, rear: @rear, height: @height }.upgraded()
  District { name: @name, principal: limits, accessory: limits, porch: limits, coverage: @coverage }
}

pub data WritingBeforeKinds is Json { sections: List<Section>, paragraphs: List<Paragraph> }

// Adds blank findings for Accessory and Porch. If an id is out of range then none are added, and
// the case is refused as unsound.
pub fn WritingBeforeKinds.upgraded(self) -> Writing {
  claim result.sections == @sections and @paragraphs.is_prefix_of(result.paragraphs)
  claim every it in result.paragraphs[@paragraphs.size..] {
    it == Paragraph { id: it.id, place: it.place } and it.place is :finding(_, _)
  }

  var writing = Writing { sections: @sections, paragraphs: @paragraphs }
  last_id = Size.of(@paragraphs.map(it => it.id).max() else 0) else return writing
  for at, place in findings_since_kinds {
    writing.paragraphs.push(Paragraph { id: last_id + 1 + at, place })
  }

  writing
}

const findings_since_kinds: List<Place> = Standard.all
  .filter(it => it.kind == :accessory or it.kind == :porch)
  .flat_map(standard => Criterion.all.map(it => Place.finding(standard, it)))
