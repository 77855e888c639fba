// Where ground falls on the plan's paper, which has the street at the bottom. x runs right and y
// down, in the units of the SVG. Only these positions are floats, and no figure is read from one.
import ./envelope { Site }
import ./ground { Rect }

pub const paper_width = 470.0
const side_margin = 84.0
const end_margin = 46.0
const tallest_lot = 370.0

// The lot's own dimensions and the street run in the margins, this far from the ground. That leaves
// room for a setback's label in between.
const depth_line_offset = 72.0
const width_line_offset = 32.0
const street_offset = 24.0

// The street's name is this far below its line.
const street_name_offset = 12.0

pub data Point { x: F64, y: F64 }
pub data Frame { x: F64, y: F64, width: F64, height: F64 }

// `origin` is where the lot's front left corner is on the paper.
pub data Scale { factor: F64, origin: Point }

// The scale leaves room for a structure that runs over a lot line.
pub fn Scale.new(site: Site) -> Scale {
  var width: Int = site.plans.lot.width, depth: Int = site.plans.lot.depth
  for structure in site.plans.structures {
    width = max(width, structure.footprint().right)
    depth = max(depth, structure.footprint().rear)
  }

  factor = min((paper_width - 2.0 * side_margin) / F64(width), tallest_lot / F64(depth))
  x = (paper_width - F64(width) * factor) / 2.0
  Scale { factor, origin: Point { x, y: end_margin + F64(depth) * factor } }
}

pub fn Scale.paper_height(self) -> F64 { @origin.y + end_margin }

// Neither the lot nor anything that runs over its lines reaches further right or further back.
pub fn Scale.far_corner(self) -> Point { Point { x: paper_width - @origin.x, y: end_margin } }

// The lot's width and depth are dimensioned along the two lines that meet here, which are clear of
// whatever runs over a lot line.
pub fn Scale.overall_corner(self) -> Point {
  Point { x: @origin.x - depth_line_offset, y: end_margin - width_line_offset }
}

pub fn Scale.street_y(self) -> F64 { @origin.y + street_offset }

pub fn Scale.street_name_at(self) -> Point {
  Point { x: paper_width / 2.0, y: @street_y() + street_name_offset }
}

pub fn Scale.frame(self, rect: Rect) -> Frame {
  Frame {
    x: @origin.x + F64(rect.left) * @factor,
    y: @origin.y - F64(rect.rear) * @factor,
    width: F64(rect.right - rect.left) * @factor,
    height: F64(rect.rear - rect.front) * @factor,
  }
}

pub fn Scale.has_on_paper(self, frame: Frame) -> Bool {
  0.0 <= frame.x <= paper_width - frame.width and 0.0 <= frame.y <= @paper_height() - frame.height
}

pub fn Frame.middle(self) -> Point { Point { x: @x + @width / 2.0, y: @y + @height / 2.0 } }

pub fn Frame.centered_on(middle: Point, width: F64, height: F64) -> Frame {
  Frame { x: middle.x - width / 2.0, y: middle.y - height / 2.0, width, height }
}

pub fn Frame.grown(self, across: F64, down: F64) -> Frame {
  Frame.centered_on(@middle(), @width + 2.0 * across, @height + 2.0 * down)
}

pub fn Frame.meets(self, other: Frame) -> Bool {
  max(@x, other.x) < min(@x + @width, other.x + other.width)
    and max(@y, other.y) < min(@y + @height, other.y + other.height)
}

pub fn Frame.is_clear_of(self, others: [Frame]) -> Bool { not others.any(it => @meets(it)) }

// They're apart exactly if there's a gap between them across the paper, down it or square to the
// line.
pub fn Frame.is_crossed(self, from: Point, to: Point) -> Bool {
  (dx, dy) = (to.x - from.x, to.y - from.y)
  (x, y) = (@middle().x - (from.x + to.x) / 2.0, @middle().y - (from.y + to.y) / 2.0)
  2.0 * x.abs() < @width + dx.abs()
    and 2.0 * y.abs() < @height + dy.abs()
    and 2.0 * (dx * y - dy * x).abs() < @width * dy.abs() + @height * dx.abs()
}
