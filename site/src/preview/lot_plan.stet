// The lot from above.
import ../rules/drawing { Dimension }
import ../rules/envelope { Site }
import ../rules/layout { Layout }
import ../rules/paper { Frame, Point, Scale, paper_width }
import ../rules/plans { Lot }
import ../rules/units

pub view LotPlan(site: Site) {
  scale = Scale(site)
  lot = scale.frame(site.plans.lot.ground())
  live plan = Layout(site)

  <svg
    class="plan"
    viewBox="0 0 {paper_width} {@plan.height}"
    role="img"
    aria-label="The lot from above. The compliance table has the same figures."
  >
    <Hatching/>
    <Rectangle frame={lot} class="lot"/>
    for structure in site.plans.structures.sorted_by(it => (Int(it.status), it.height)) {
      <Rectangle
        frame={scale.frame(structure.footprint())}
        class="structure {structure.status.name}"
      />
    }
    for at, hatch in drawing.hatches(site) key at {
      <Rectangle
        frame={scale.frame(hatch.ground)}
        class="hatch {hatch.standard.measure.name} {hatch.standard.kind?.name else ""}"
        class.new={hatch.is_new}
      />
    }
    for structure in drawing.built_over(site) {
      <Rectangle frame={scale.frame(structure.footprint())} class="outline"/>
    }
    for kind in site.kinds() {
      if not site.buildable(kind).is_empty() {
        <Rectangle frame={scale.frame(site.buildable(kind))} class="limit {kind.name}"/>
      }
    }
    <LotDimensions lot={site.plans.lot} frame={lot} corner={scale.overall_corner()}/>
    for at, it in @plan.labels key at { <Setback dimension={it.dimension}/> }
    for it in @plan.numbers {
      if it.points_to is some(wall) {
        <line class="pointer" x1={it.at.x} y1={it.at.y} x2={wall.x} y2={wall.y}/>
      }
    }
    for at, it in @plan.labels key at { <Label dimension={it.dimension} at={it.at}/> }
    for it in @plan.numbers { <Balloon at={it.at} number={it.number}/> }
    <Street y={scale.street_y()} name_at={scale.street_name_at()}/>
  </svg>
}

// The two hatchings lean opposite ways, so that they can be told apart on a photocopy.
view Hatching() {
  <defs>
    <pattern
      id="old-hatch"
      width="5"
      height="5"
      patternUnits="userSpaceOnUse"
      patternTransform="rotate(-45)"
    >
      <line x1="2" y1="0" x2="2" y2="5"/>
    </pattern>
    <pattern
      id="new-hatch"
      width="5"
      height="5"
      patternUnits="userSpaceOnUse"
      patternTransform="rotate(45)"
    >
      <rect width="5" height="5"/>
      <line x1="2" y1="0" x2="2" y2="5"/>
    </pattern>
  </defs>
}

view Rectangle(frame: Frame, ...rect) {
  <rect x={frame.x} y={frame.y} width={frame.width} height={frame.height} .../>
}

view LotDimensions(lot: Lot, frame: Frame, corner: Point) {
  (side, top) = (corner.x, corner.y)
  (right, bottom) = (frame.x + frame.width, frame.y + frame.height)
  middle = frame.middle()

  // A leader stops this far short of the lot, and runs as far past its dimension's line.
  gap = 4.0

  <g class="dimension overall">
    <path
      class="leader"
      d="M{frame.x} {top - gap}V{frame.y - gap} M{right} {top - gap}V{frame.y - gap}"
    />
    <path
      class="leader"
      d="M{side - gap} {frame.y}H{frame.x - gap} M{side - gap} {bottom}H{frame.x - gap}"
    />
    <Span from={Point { x: frame.x, y: top }} to={Point { x: right, y: top }}/>
    <Span from={Point { x: side, y: frame.y }} to={Point { x: side, y: bottom }}/>
    <text x={middle.x} y={top}>{units.feet(lot.width)}</text>
    <text transform="translate({side} {middle.y}) rotate(-90)">{units.feet(lot.depth)}</text>
  </g>
}

view Setback(dimension: Dimension) {
  <g class="dimension {dimension.standard.measure.name} {dimension.verdict.name}">
    <Span from={dimension.wall} to={dimension.line}/>
  </g>
}

// The labels are drawn after all of the lines, so that no line runs through one.
view Label(dimension: Dimension, at: Point) {
  <g class="dimension {dimension.standard.measure.name} {dimension.verdict.name}">
    <text x={at.x} y={at.y}>{dimension.label}</text>
  </g>
}

// Draws a line with an architect's tick at each end.
view Span(from: Point, to: Point) {
  <path d="M{from.x} {from.y}L{to.x} {to.y} m-3 3l6 -6 M{from.x} {from.y} m-3 3l6 -6"/>
}

pub view Balloon(at: Point, number: Int) {
  <g class="balloon">
    <circle cx={at.x} cy={at.y} r="9"/>
    <text x={at.x} y={at.y}>"{number}"</text>
  </g>
}

view Street(y: F64, name_at: Point) {
  <g class="street">
    <path d="M0 {y}h{paper_width}"/>
    <text x={name_at.x} y={name_at.y}>"STREET"</text>
  </g>
}
