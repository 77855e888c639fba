// Finds room on the plan for the setbacks' labels.
import ./drawing { Dimension }
import ./envelope { Site }
import ./paper { Frame, Point, Scale }

// These are the sizes of the letters in styles/drawing.css.
const letter_width = 7.0
const line_height = 15.0

// A label outside the lot is anchored this far out: by its end at a side, and by its middle at the
// rear or the front.
const side_gap = 7.0
const rear_gap = 11.0
const front_gap = 12.0

// A label slides along its lot line in steps of 5, to one side and the other by turns. These 180
// steps reach about 450 each way, which is off the paper wherever it starts.
const slides: List<F64> =
  List.filled_by(180, at => F64((at + 1) / 2) * (if at % 2 == 1 { 5.0 } else { -5.0 }))

// The lot's width and depth each have room for the longest length, such as "9,999.917 ft", with its
// halo. The street's name needs more, since its letters are spaced out.
const lot_label_length = 90.0
const street_name_length = 110.0
const height_with_halo = 20.0

pub data Label { dimension: Dimension, at: Point }

// Each label takes the first of its places where it hides no hatching, structure or other label.
// One that has no such place goes in the margin, where it can only hide a label.
pub fn place(site: Site, dimensions: [Dimension]) -> List<Label> {
  // Finding room neither drops a dimension nor changes what it says.
  claim result.size == dimensions.size
  claim every at, it in result { identical(it.dimension, dimensions[at]) }

  scale = Scale(site)
  hatched = drawing.hatches(site).map(it => scale.frame(it.ground))
  var taken = site.plans.structures.map(it => scale.frame(it.footprint()))
  var placed = List<Label>()
  for dimension in dimensions {
    clear = places_for(dimension, scale).first_where(point => {
      (frame, halo) = (text_frame(dimension, point), halo_frame(dimension, point))
      scale.has_on_paper(frame) and frame.is_clear_of(taken) and halo.is_clear_of(hatched)
    })

    point = clear else in_margin(dimension, scale)
    taken.push(text_frame(dimension, point))
    placed.push(Label { dimension, at: point })
  }

  placed
}

// Returns the places to try, best first. A front or rear label goes in its yard if it fits. Any
// label can slide along the outside of the lot, and then along the margin. A front or rear one has
// a second row between those.
fn places_for(dimension: Dimension, scale: Scale) -> List<Point> {
  (outside, margin) = (outside_lot(dimension), in_margin(dimension, scale))
  if dimension.standard.measure is :left | :right {
    return [outside.x, margin.x].flat_map(x => slides.map(it => Point { x, y: outside.y + it }))
  }

  outward = if dimension.standard.measure == :rear { -line_height } else { line_height }
  rows = [outside.y, outside.y + outward, margin.y]
  along_rows = rows.flat_map(y => slides.map(it => Point { x: outside.x + it, y }))

  (wall, line) = (dimension.wall, dimension.line)
  fits_in_yard = (wall.y - line.y).abs() > 2.0 * line_height
  if fits_in_yard {
    [Point { ..line, y: (wall.y + line.y) / 2.0 }] + along_rows
  } else {
    along_rows
  }
}

// This is just beyond the dimension's lot line, or beyond its wall if that runs over the line.
fn outside_lot(dimension: Dimension) -> Point {
  (wall, line) = (dimension.wall, dimension.line)
  match dimension.standard.measure {
    :left => Point { ..line, x: line.x - side_gap }
    :right => Point { ..line, x: max(line.x, wall.x) + side_gap }
    :rear => Point { ..line, y: min(line.y, wall.y) - rear_gap }
    else => Point { ..line, y: line.y + front_gap }
  }
}

// This is beyond every structure too. None can run over the left or the front line.
fn in_margin(dimension: Dimension, scale: Scale) -> Point {
  (corner, line) = (scale.far_corner(), dimension.line)
  match dimension.standard.measure {
    :right => Point { ..line, x: max(line.x, corner.x) + side_gap }
    :rear => Point { ..line, y: min(line.y, corner.y) - rear_gap }
    else => outside_lot(dimension)
  }
}

// A side's label runs away from the lot, and the others are centered.
fn text_frame(dimension: Dimension, at: Point, letter: F64 = letter_width) -> Frame {
  width = letter * F64(dimension.label.char_count())
  centered = Frame.centered_on(at, width, line_height)
  match dimension.standard.measure {
    :left => Frame { ..centered, x: at.x - width }
    :right => Frame { ..centered, x: at.x }
    else => centered
  }
}

// This is all that a label can paint over, in bold and with the halo round its letters.
fn halo_frame(dimension: Dimension, at: Point) -> Frame {
  text_frame(dimension, at, letter: letter_width + 1.0).grown(5.0, 2.5)
}

// Returns the room that all of the plan's words take: these labels, the lot's own and the street's.
pub fn lettering(site: Site, placed: [Label]) -> List<Frame> {
  scale = Scale(site)
  (corner, middle) = (scale.overall_corner(), scale.frame(site.plans.lot.ground()).middle())
  placed.map(it => halo_frame(it.dimension, it.at)) + [
    Frame.centered_on(Point { ..middle, y: corner.y }, lot_label_length, height_with_halo),
    Frame.centered_on(Point { ..middle, x: corner.x }, height_with_halo, lot_label_length),
    Frame.centered_on(scale.street_name_at(), street_name_length, height_with_halo),
  ]
}
