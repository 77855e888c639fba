// Places the structures' numbers on the plan.
import ./drawing
import ./envelope { Site }
import ./labels { Label }
import ./paper { Frame, Point, Scale, paper_width }

// A number needs a square this wide, to be clear of the outlines round it.
const room = 22.0

// The places beside a structure are this far apart, and leave a gap for the line to show in.
const pitch = 8.0
const gap = 8.0

// A number goes up to this much further, to keep its line from running under something.
const detour = 2.0 * room

// On the screen, the zoom buttons stand over this much of the right margin.
const buttons_width = 40.0

// `points_to` is the end of its line, if it stands beside its structure.
pub data Balloon { key number: Int, at: Point, points_to: Point? }

fn square(at: Point) -> Frame { Frame.centered_on(at, room, room) }

// A number goes inside its structure, unless it would hide something there. Then it takes the
// nearest clear place, and if the paper has none it gets another row at its foot.
pub fn place(site: Site, labeled: [Label]) -> List<Balloon> {
  claim result.size == site.plans.structures.size

  // The board can see all that it's asked to allow.
  claim every it in result {
    every hatch in drawing.hatches(site) {
      not square(it.at).meets(Scale(site).frame(hatch.ground))
    }
  }

  scale = Scale(site)
  hatched = drawing.hatches(site).map(it => scale.frame(it.ground))
  frames = site.plans.structures.map(it => scale.frame(it.footprint()))
  small = frames.filter(is_small)
  in_view = parts_in_view(site)
  var placed = List<Balloon>(), waiting = List<Size>()
  for at, frame in frames {
    invariant every it in placed { square(it.at).is_clear_of(hatched) }

    if place_inside(frame, in_view[at].middle(), placed) is some(point)
        and square(point).is_clear_of(hatched)
        and square(point).is_clear_of(small) {
      placed.push(Balloon { number: at + 1, at: point, points_to: none })
    } else {
      waiting.push(at)
    }
  }

  words = labels.lettering(site, labeled)
  taken = frames.map(it => it.grown(gap, gap)) + words
  var free = List<Point>(), searched_to = 0.0
  for at in waiting {
    invariant every it in placed { square(it.at).is_clear_of(hatched) }
    invariant every it in free { square(it).is_clear_of(hatched) }

    while free.is_empty() {
      bottom = max(scale.paper_height(), searched_to + room)
      free = places_between(searched_to, bottom, taken, labeled)
        .filter(it => square(it).is_clear_of(hatched))
      searched_to = bottom
    }

    point = place_beside(in_view[at], free, placed.map(it => square(it.at)) + words[..])
    wall = nearest_wall(in_view[at], point)
    placed.push(Balloon { number: at + 1, at: point, points_to: wall })
    free.retain(
      it => not square(it).meets(square(point)) and not square(it).is_crossed(point, wall)
    )
  }

  placed
}

// Returns how far down the plan goes, with any rows that were added for its numbers.
pub fn paper_height(scale: Scale, placed: [Balloon]) -> F64 {
  var height = scale.paper_height()
  for it in placed { height = max(height, it.at.y + room / 2.0) }
  height
}

fn is_small(structure: Frame) -> Bool { min(structure.width, structure.height) < room }

// Returns the largest part of each structure that no later one hides, or else all of it.
fn parts_in_view(site: Site) -> List<Frame> {
  scale = Scale(site)
  footprints = site.plans.structures.map(it => it.footprint())
  List.filled_by(footprints.size, at => {
    parts = footprints[at].without(footprints[at + 1..])
    scale.frame(parts.max_by(it => it.area()) else footprints[at])
  })
}

// Returns a place that's wholly inside the structure and clear of the other numbers, near `best`.
fn place_inside(structure: Frame, best: Point, placed: [Balloon]) -> Point? {
  if is_small(structure) { return none }
  middles = structure.grown(-room / 2.0, -room / 2.0)
  taken = placed.map(it => square(it.at))
  shifts = [0.0, 1.0, -1.0, 2.0, -2.0].map(it => it * (room + 1.0))
  places = shifts.flat_map(down => shifts.map(across => Point {
    x: max(middles.x, min(best.x + across, middles.x + middles.width)),
    y: max(middles.y, min(best.y + down, middles.y + middles.height)),
  }))

  places.first_where(it => square(it).is_clear_of(taken))
}

// Returns the places in a band of the paper that are clear of `taken` and of the dimensions' lines.
fn places_between(top: F64, bottom: F64, taken: [Frame], labeled: [Label]) -> List<Point> {
  across = steps_between(0.0, paper_width - buttons_width)
  all = steps_between(top, bottom).flat_map(y => across.map(x => Point { x, y }))
  all.filter(place => {
    frame = square(place)
    frame.is_clear_of(taken)
      and not labeled.any(it => frame.is_crossed(it.dimension.wall, it.dimension.line))
  })
}

fn steps_between(from: F64, to: F64) -> List<F64> {
  count = ((to - from - room) / pitch).to_int() else panic("the paper has a size")
  List.filled_by(count + 1, at => from + room / 2.0 + pitch * F64(at))
}

// Returns the nearest free place, or one nearly as near whose line misses all that's `written`.
fn place_beside(structure: Frame, free: [Point], written: [Frame]) -> Point {
  claim any it in free { identical(it, result) }

  nearest =
    free.min_by(it => line_length(structure, it)) else panic("rows are added until one is free")
  reach = line_length(structure, nearest) + detour
  near = free.filter(it => line_length(structure, it) <= reach)
  clear = near.sorted_by(it => line_length(structure, it)).first_where(place => {
    wall = nearest_wall(structure, place)
    not written.any(it => it.is_crossed(place, wall))
  })

  clear else nearest
}

// A line ends at the middle of a wall, since a corner may be a neighbor's too.
fn nearest_wall(structure: Frame, from: Point) -> Point {
  middle = structure.middle()
  side = Point { ..middle, x: structure.x + if from.x < middle.x { 0.0 } else { structure.width } }
  end = Point { ..middle, y: structure.y + if from.y < middle.y { 0.0 } else { structure.height } }
  if distance(from, side) <= distance(from, end) { side } else { end }
}

fn line_length(structure: Frame, from: Point) -> F64 {
  distance(from, nearest_wall(structure, from))
}

fn distance(from: Point, to: Point) -> F64 {
  (dx, dy) = (to.x - from.x, to.y - from.y)
  (dx * dx + dy * dy).sqrt()
}
