// The zoning code: the standards that a project is held to, and each district's limits.
import json { Json }
import ./units { Distance, Share }

pub table Kind | label: Str  | meaning: Str {
  principal    | "Principal" | "the house and its additions"
  accessory    | "Accessory" | "a detached garage or shed"
  porch        | "Porch"     | "an open porch or deck"
}

pub table Standard | title: Str           | clause: Str {
  front            | "Front setback"      | "§ 4.1"
  left             | "Left side setback"  | "§ 4.2"
  right            | "Right side setback" | "§ 4.2"
  rear             | "Rear setback"       | "§ 4.3"
  height           | "Height"             | "§ 4.4"
  coverage         | "Lot coverage"       | "§ 4.5"
}

pub const setbacks: List<Standard> = [:front, :left, :right, :rear]

pub data Limits is Json { front: Distance, side: Distance, rear: Distance, height: Distance }

pub data District {
  name: Text,
  principal: Limits,
  accessory: Limits,
  porch: Limits,
  coverage: Share,
}

pub District is Json {
  version = 2
  fn upgrade(take old: DistrictV1) -> District {
    limits = Limits { front: old.front, side: old.side, rear: old.rear, height: old.height }
    District { name: old.name, principal: limits, accessory: limits, porch: limits, coverage: old.coverage }
  }
}

// This is a district as it was saved before structures had kinds.
data DistrictV1 {
  name: Text,
  front: Distance,
  side: Distance,
  rear: Distance,
  height: Distance,
  coverage: Share,
}

pub DistrictV1 is Json

pub fn District.limits(self, kind: Kind) -> edit Limits {
  match kind {
    :principal => @principal
    :accessory => @accessory
    :porch => @porch
  }
}

pub fn District.limit(self, standard: Standard) -> Int {
  match standard {
    :front => @principal.front
    :left | :right => @principal.side
    :rear => @principal.rear
    :height => @principal.height
    :coverage => @coverage
  }
}

// A setback's limit is a minimum, and the others are maximums.
pub fn Standard.is_setback(self) -> Bool { self != :height and self != :coverage }

// Returns how far a figure is on the wrong side of the limit, or 0 if it complies.
pub fn Standard.miss(self, figure: Int, limit: Int) -> Int {
  max(0, if @is_setback() { limit - figure } else { figure - limit })
}

// A reader would take exactly this figure from the text, in the standard's unit.
pub spec fn Standard.reads_as(self, text: [u8], figure: Int?) -> Bool {
  amount = figure else return text == "none"
  units.amount_in(text, if self == :coverage { "%" } else { " ft" }) == amount
}

// The text, the table and the drawing all write a standard's figures with this.
pub fn Standard.show(self, figure: Int?) -> Text {
  claim @reads_as(result, figure)

  amount = figure else return "none"
  if self == :coverage { units.percent(amount) } else { units.feet(amount) }
}

// Gives a phrase such as "the rear setback and height standards".
pub fn name_all(standards: [Standard]) -> Text {
  var titles = standards.map(it => it.title.lower_ascii())
  last = titles.pop() else return "no standard"
  if titles.is_empty() { return "the {last} standard" }
  "the {titles.join(", ")} and {last} standards"
}

// The board has to find all three of these before it grants a variance.
pub table Criterion | title: Str     | clause: Str | question: Str {
  hardship          | "Hardship"     | "§ 9.1"     | "What about this lot makes the standard a hardship?"
  character         | "Character"    | "§ 9.2"     | "How would the neighbors and the street be affected?"
  minimum           | "Least relief" | "§ 9.3"     | "Is this the least relief that would serve?"
}
