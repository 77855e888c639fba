import ./fixtures { house, site_with, wing }
import ./sketches { LotSize, Sketches, sketched }
import ./units { ft }

test "new work behind an old wall gets its own dimension" {
  left = dimensions(site_with([house, Structure { ..wing, left: ft(7) }]))
    .filter(it => it.standard == :left)
  expect left.map(it => "{it.label} {it.verdict.name}") == ["7 ft variance", "6 ft existing"]
}

test "the drawing agrees with the table" (size: LotSize, sketches: Sketches) {
  site = sketched(size, sketches)
  for side in code.setbacks {
    verdict = compliance.verdict(site, side)
    hatched = hatches(site).filter(it => it.standard == side)
    expect hatched.is_empty() == (verdict == :complies)
    expect hatched.any(it => it.is_new) == (verdict == :variance)

    if side.kind != :principal and verdict == :complies {
      expect dimensions(site).all(it => it.standard != side)
      continue
    }

    nearest = compliance.proposed(site, side) else continue
    drawn = dimensions(site).last_where(it => it.standard == side) else panic("no dimension")
    length = (drawn.wall.x - drawn.line.x).abs() + (drawn.wall.y - drawn.line.y).abs()
    expect drawn.label == side.show(nearest)
    expect (length / Scale(site).factor).round() == F64(nearest.abs())
  }
}
