import ./sketches { LotSize, Sketches, sketched }

test "ground is drawn to scale, and on the paper" (size: LotSize, sketches: Sketches) {
  site = sketched(size, sketches)
  scale = Scale(site)
  lot = scale.frame(site.plans.lot.ground())
  for rect in site.plans.structures.map(it => it.footprint()) + [site.plans.lot.ground()] {
    frame = scale.frame(rect)
    (left, rear) = (frame.x - lot.x, lot.y + lot.height - frame.y)
    edges = [left, left + frame.width, rear - frame.height, rear]
    expect edges.map(it => (it * F64(site.plans.lot.width) / lot.width).round())
      == [rect.left, rect.right, rect.front, rect.rear].map(it => F64(it))
    expect frame.x > 0.0 and frame.x + frame.width < paper_width
    expect frame.y > 0.0 and frame.y + frame.height < scale.paper_height()
  }
}
