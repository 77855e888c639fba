// The zoning code: the standards that a project is held to, and each district's limits.
import json { Json }
import ./old_forms { DistrictBeforeKinds, LimitsBeforeInches }
import ./units { Distance, Share }

pub table Kind | label: Str  | meaning: Str {
  principal    | "Principal" | "the house and its additions"
  accessory    | "Accessory" | "a detached garage or shed"
  porch        | "Porch"     | "an open porch or deck"
}

pub type Measure = front | left | right | rear | height | coverage

// Coverage belongs to the whole lot, and so to no kind.
pub table Standard | kind: Kind? | measure: Measure | title: Str                     | clause: Str {
  front            | :principal  | :front           | "Front setback"                | "§ 4.1"
  left             | :principal  | :left            | "Left side setback"            | "§ 4.2"
  right            | :principal  | :right           | "Right side setback"           | "§ 4.2"
  rear             | :principal  | :rear            | "Rear setback"                 | "§ 4.3"
  height           | :principal  | :height          | "Height"                       | "§ 4.4"
  accessory_front  | :accessory  | :front           | "Accessory front setback"      | "§ 5.1"
  accessory_left   | :accessory  | :left            | "Accessory left side setback"  | "§ 5.2"
  accessory_right  | :accessory  | :right           | "Accessory right side setback" | "§ 5.2"
  accessory_rear   | :accessory  | :rear            | "Accessory rear setback"       | "§ 5.3"
  accessory_height | :accessory  | :height          | "Accessory height"             | "§ 5.4"
  porch_front      | :porch      | :front           | "Porch front setback"          | "§ 6.1"
  porch_left       | :porch      | :left            | "Porch left side setback"      | "§ 6.2"
  porch_right      | :porch      | :right           | "Porch right side setback"     | "§ 6.2"
  porch_rear       | :porch      | :rear            | "Porch rear setback"           | "§ 6.3"
  porch_height     | :porch      | :height          | "Porch height"                 | "§ 6.4"
  coverage         | none        | :coverage        | "Lot coverage"                 | "§ 4.5"
}

// Each kind has one standard for each setback, and one for height.
claim every kind: Kind {
  every measure: Measure {
    Standard.all.count(it => it.kind == kind and it.measure == measure) == Int(measure != :coverage)
  }
}

pub table Kind.setbacks(self) -> List<Standard> {
  :principal => [:front, :left, :right, :rear]
  :accessory => [:accessory_front, :accessory_left, :accessory_right, :accessory_rear]
  :porch     => [:porch_front, :porch_left, :porch_right, :porch_rear]
}

pub table Kind.height(self) -> Standard {
  :principal => :height
  :accessory => :accessory_height
  :porch     => :porch_height
}

pub const setbacks: List<Standard> = Standard.all.filter(it => it.is_setback())

pub data Limits { front: Distance, side: Distance, rear: Distance, height: Distance }

pub Limits is Json {
  version = 2
  fn upgrade(take old: LimitsBeforeInches) -> Limits { old.upgraded() }
}

pub data District {
  name: Text,
  principal: Limits,
  accessory: Limits,
  porch: Limits,
  coverage: Share,
  counts_porches: Bool = true,
}

pub District is Json {
  version = 2
  fn upgrade(take old: DistrictBeforeKinds) -> District { old.upgraded() }
}

pub fn District.limits(self, kind: Kind) -> edit Limits {
  match kind {
    :principal => @principal
    :accessory => @accessory
    :porch => @porch
  }
}

pub fn District.limit(self, standard: Standard) -> Int {
  limits = @limits(standard.kind else return @coverage)
  match standard.measure {
    :front => limits.front
    :left | :right => limits.side
    :rear => limits.rear
    :height => limits.height
    :coverage => @coverage
  }
}

// A setback's limit is a minimum, and the others are maximums.
pub fn Standard.is_setback(self) -> Bool { @measure != :height and @measure != :coverage }

// Returns how far a figure is on the wrong side of the limit, or 0 if it complies.
pub fn Standard.miss(self, figure: Int, limit: Int) -> Int {
  max(0, if @is_setback() { limit - figure } else { figure - limit })
}

// A reader would take this figure from the text and no other, in the standard's unit.
pub spec fn Standard.reads_as(self, text: [u8], figure: Int?) -> Bool {
  amount = figure else return text == "none"
  if self == :coverage { return units.amount_in(text, "%") == 10 * amount }
  units.length_in(text) == amount
}

// The text, the table and the drawing all write a standard's figures with this.
pub fn Standard.show(self, figure: Int?) -> Text {
  claim @reads_as(result, figure)

  amount = figure else return "none"
  if self == :coverage { units.percent(amount) } else { units.feet(amount) }
}

// Gives a name such as "rear.sought" or "rear.accessory_sought".
pub fn Standard.figure_name(self, aspect: Str) -> Text {
  match @kind {
    some(:accessory) => "{@measure.name}.accessory_{aspect}"
    some(:porch) => "{@measure.name}.porch_{aspect}"
    else => "{@measure.name}.{aspect}"
  }
}

// Gives a phrase such as "the rear setback and height standards".
pub fn name_all(standards: [Standard]) -> Text {
  var titles = standards.map(it => it.title.lower_ascii())
  last = titles.pop() else return "no standard"
  if titles.is_empty() { return "the {last} standard" }
  "the {titles.join(", ")} and {last} standards"
}

// The board has to find all three of these before it grants a variance.
pub table Criterion | title: Str     | clause: Str | question: Str {
  hardship          | "Hardship"     | "§ 9.1"     | "What about this lot makes the standard a hardship?"
  character         | "Character"    | "§ 9.2"     | "How would the neighbors and the street be affected?"
  minimum           | "Least relief" | "§ 9.3"     | "Is this the least relief that would serve?"
}
