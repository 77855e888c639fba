import ./fixtures { house, site_with, wing }
import ./plans { Fate, Structure }

test "new work behind an old wall gets its own dimension" {
  left = dimensions(site_with([house, Structure { ..wing, left: 700 }]))
    .filter(it => it.standard == :left)
  expect left.map(it => "{it.label} {it.verdict.name}") == ["7 ft variance", "6 ft existing"]
}

// The structures are of a size to land in and around the fixture's lot.
test "the drawing agrees with the table" (shapes: [(Fate, u8, u8, u8, u8, u8); 4]) {
  site = site_with(shapes.map(((fate, left, front, width, depth, height)) => Structure {
    ..wing,
    fate,
    left: Int(left) * 20,
    front: Int(front) * 35,
    width: Int(width) * 15 + 1,
    depth: Int(depth) * 20 + 1,
    height: Int(height) * 15 + 1,
  }))

  for side in code.setbacks {
    verdict = compliance.verdict(site, side)
    hatched = hatches(site).filter(it => it.standard == side)
    expect hatched.is_empty() == (verdict == :complies)
    expect hatched.any(it => it.is_new) == (verdict == :variance)

    nearest = compliance.proposed(site, side) else continue
    drawn = dimensions(site).last_where(it => it.standard == side) else panic("no dimension")
    length = (drawn.wall.x - drawn.line.x).abs() + (drawn.wall.y - drawn.line.y).abs()
    expect drawn.label == side.show(nearest)
    expect (length / Scale(site).factor).round() == F64(nearest.abs())
  }
}
