import ./code { Kind }
import ./fixtures { house, site_with, wing }
import ./plans { Fate, Lot, Structure }
import ./units { ft }

test "new work behind an old wall gets its own dimension" {
  left = dimensions(site_with([house, Structure { ..wing, left: ft(7) }]))
    .filter(it => it.standard == :left)
  expect left.map(it => "{it.label} {it.verdict.name}") == ["7 ft variance", "6 ft existing"]
}

type Shapes = [(Fate, Kind, u8, u8, u8, u8, u8); 4]

// The structures are of a size to land in and around the fixture's lot.
fn site_of(shapes: Shapes) -> Site {
  site_with(shapes.map(((fate, kind, left, front, width, depth, height)) => Structure {
    ..wing,
    fate,
    kind,
    left: Int(left) * ft(0.2),
    front: Int(front) * ft(0.35),
    width: Int(width) * ft(0.15) + 1,
    depth: Int(depth) * ft(0.2) + 1,
    height: Int(height) * ft(0.15) + 1,
  }))
}

test "ground is drawn to scale, and on the paper" (shapes: Shapes) {
  site = site_of(shapes)
  scale = Scale(site)
  lot = scale.frame(site.plans.lot.ground())
  for rect in site.plans.structures.map(it => it.footprint()) + [site.plans.lot.ground()] {
    frame = scale.frame(rect)
    (left, rear) = (frame.x - lot.x, lot.y + lot.height - frame.y)
    edges = [left, left + frame.width, rear - frame.height, rear]
    expect edges.map(it => (it * F64(ft(60)) / lot.width).round())
      == [rect.left, rect.right, rect.front, rect.rear].map(it => F64(it))
    expect frame.x > 0.0 and frame.x + frame.width < paper_width
    expect frame.y > 0.0 and frame.y + frame.height < scale.paper_height()
  }
}

test "the drawing agrees with the table" (shapes: Shapes) {
  site = site_of(shapes)
  for side in code.setbacks {
    verdict = compliance.verdict(site, side)
    hatched = hatches(site).filter(it => it.standard == side)
    expect hatched.is_empty() == (verdict == :complies)
    expect hatched.any(it => it.is_new) == (verdict == :variance)

    if side.kind != :principal and verdict == :complies {
      expect dimensions(site).all(it => it.standard != side)
      continue
    }

    nearest = compliance.proposed(site, side) else continue
    drawn = dimensions(site).last_where(it => it.standard == side) else panic("no dimension")
    length = (drawn.wall.x - drawn.line.x).abs() + (drawn.wall.y - drawn.line.y).abs()
    expect drawn.label == side.show(nearest)
    expect (length / Scale(site).factor).round() == F64(nearest.abs())
  }
}

fn expect_clear_labels(shapes: Shapes) {
  site = site_of(shapes)
  drawn = dimensions(site)
  var frames = List<Frame>()
  for at, point in labels(site, drawn) {
    frame = drawn[at].label_frame(point)
    expect not frames.any(it => it.meets(frame))
    expect not site.plans.proposed().any(it => Scale(site).frame(it.footprint()).meets(frame))
    frames.push(frame)
  }
}

test "no label hides another, or a structure" (shapes: Shapes) { expect_clear_labels(shapes) }

test "the labels are clear when every kind crowds one corner" {
  expect_clear_labels([
    (:added, :principal, 65, 1, 245, 0, 0), (:added, :accessory, 0, 0, 0, 0, 0),
    (:added, :accessory, 1, 0, 1, 0, 0), (:kept, :porch, 0, 1, 0, 0, 0),
  ])
}

test "the labels are clear when every kind runs over the rear line" {
  expect_clear_labels([
    (:added, :porch, 226, 187, 0, 93, 0),
    (:kept, :accessory, 0, 241, 0, 79, 0),
    (:kept, :principal, 186, 230, 199, 233, 0),
    (:kept, :principal, 0, 218, 59, 146, 0),
  ])
}

pub table LotSize | width: Int | depth: Int {
  narrow          | 25         | 55
  ordinary        | 60         | 100
  large           | 200        | 300
  flat            | 1000       | 20
  deep            | 30         | 2000
  vast            | 8000       | 8000
}

// Each measurement is in 200ths of the lot, so some structures run over its lines. A small one is
// an eighth of the size.
pub data Sketch {
  fate: Fate,
  kind: Kind,
  is_small: Bool,
  left: u8,
  front: u8,
  width: u8,
  depth: u8,
}

pub type Sketches = List<Sketch> where it.size <= 12

pub fn sketched(size: LotSize, sketches: [Sketch]) -> Site {
  lot = Lot { width: size.width * units.foot, depth: size.depth * units.foot }
  var site = site_with(sketches.map(it => Structure {
    ..wing,
    fate: it.fate,
    kind: it.kind,
    left: min(lot.width * it.left / 200, units.longest),
    front: min(lot.depth * it.front / 200, units.longest),
    width: lot.width * it.width / (if it.is_small { 2048 } else { 256 }) + 1,
    depth: lot.depth * it.depth / (if it.is_small { 2048 } else { 256 }) + 1,
  }))

  site.plans.lot = lot
  site
}

// The style sheet draws hatching with an outline.
pub fn inked_hatching(site: Site) -> List<Frame> {
  hatches(site)
    .map(it => Scale(site).frame(it.ground))
    .map(it => Frame.around(it.middle(), it.width + 2.25, it.height + 2.25))
}

// A label's figures are 10 high and at most 8 wide on average, inside a halo of 3.5.
pub fn inked_label(drawn: Dimension, at: Point) -> Frame {
  width = 8.0 * F64(drawn.label.char_count())
  x = match drawn.standard.measure {
    :left => at.x - width / 2.0
    :right => at.x + width / 2.0
    else => at.x
  }

  Frame.around(Point { ..at, x }, width + 7.0, 17.0)
}

test "no label hides hatching" (size: LotSize, sketches: Sketches) {
  site = sketched(size, sketches)
  drawn = dimensions(site)
  for at, point in labels(site, drawn) {
    expect not inked_hatching(site).any(it => it.meets(inked_label(drawn[at], point)))
  }
}
