// Generated sites on a lot that's five spots each way, for the tests of verdicts and flags. The
// tests of the drawing need lots of a real size, and use sketches.tests.
import ./code { District, Kind, Limits }
import ./envelope { Site }
import ./plans { Lot, Plans, Status, Structure }

const district = District {
  name: "Tiny",
  principal: Limits { front: 2, side: 2, rear: 2, height: 1 },
  accessory: Limits { front: 3, side: 1, rear: 1, height: 2 },
  porch: Limits { front: 1, side: 3, rear: 3, height: 3 },
  coverage: 3000,
}

// With so few sizes, structures often tie, touch and cover each other.
pub type Step = Int where 0 <= it <= 3

pub data Shape {
  status: Status,
  kind: Kind,
  left: Step,
  front: Step,
  width: Step,
  depth: Step,
  height: Step,
}

// Returns the shapes as they are, or all of the first one's kind, so that more of them interact.
pub fn mixed_or_alike(shapes: [Shape]) -> List<Shape> {
  is_mixed = each(true, false)
  shapes.map(it => Shape { ..it, kind: if is_mixed { it.kind } else { shapes[0].kind } })
}

pub fn site_of(shapes: [Shape]) -> Site {
  structures = List.filled_by(shapes.size, at => Structure {
    handle: "s{at}",
    name: "S{at}",
    status: shapes[at].status,
    kind: shapes[at].kind,
    left: shapes[at].left,
    front: shapes[at].front,
    width: shapes[at].width + 1,
    depth: shapes[at].depth + 1,
    height: shapes[at].height + 1,
  })

  Site { plans: Plans { lot: Lot { width: 5, depth: 5 }, structures }, district }
}
