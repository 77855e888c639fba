// Generated sites of every size, for the tests of the drawing. The tests of verdicts and flags use
// tiny_lot.tests, whose lot is small enough to go over spot by spot.
import ./code { Kind }
import ./envelope { Site }
import ./fixtures { site_with, wing }
import ./plans { Lot, Status, Structure }
import ./units { ft }

pub table LotSize | width: Int | depth: Int {
  narrow          | 25         | 55
  ordinary        | 60         | 100
  large           | 200        | 300
  flat            | 1000       | 20
  deep            | 30         | 2000
  vast            | 8000       | 8000
}

// The place is in 200ths of the lot, so some structures run over its lines. The size is in 256ths,
// or an eighth of that for a small one. The height goes up to 38 feet, which is over every limit.
pub data Sketch {
  status: Status,
  kind: Kind,
  is_small: Bool,
  left: u8,
  front: u8,
  width: u8,
  depth: u8,
  height: u8,
}

pub type Sketches = List<Sketch> where it.size <= 12

pub fn sketched(size: LotSize, sketches: [Sketch]) -> Site {
  lot = Lot { width: size.width * units.foot, depth: size.depth * units.foot }
  var site = site_with(sketches.map(it => Structure {
    ..wing,
    status: it.status,
    kind: it.kind,
    left: min(lot.width * it.left / 200, units.longest),
    front: min(lot.depth * it.front / 200, units.longest),
    width: lot.width * it.width / (if it.is_small { 2048 } else { 256 }) + 1,
    depth: lot.depth * it.depth / (if it.is_small { 2048 } else { 256 }) + 1,
    height: Int(it.height) * ft(0.15) + 1,
  }))

  site.plans.lot = lot
  site
}
