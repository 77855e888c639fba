// The lot drawing, which is the plan with its key and the structures' heights.
import extra/zoomable { Zoomable }
import ../rules/code { Kind }
import ../rules/drawing
import ../rules/envelope { Site }
import ../rules/paper { Point }
import ../rules/units { feet }
import ./lot_plan { Balloon, LotPlan }

pub view LotDrawing(site: Site) {
  <figure class="drawing">
    <Zoomable label="Lot drawing"><LotPlan site={site}/></Zoomable>
    <figcaption>
      <ol class="key">
        for it in site.plans.structures {
          <li>
            <span>
              <b>{it.name}</b>", {it.kind.label.lower_ascii()}, {it.status.label.lower_ascii()} "
            </span>
            <small>"{feet(it.width)} × {feet(it.depth)}, {feet(it.height)} high"</small>
          </li>
        }
      </ol>
      if not site.plans.structures.is_empty() { <Heights site={site}/> }
      <Legend site={site}/>
    </figcaption>
  </figure>
}

const heights_width = 220.0
const ground_y = 92.0
const label_pitch = 15.0

// The structures stand side by side under the height limits.
view Heights(site: Site) {
  kinds = site.kinds()
  limits = kinds.map(kind => site.district.limit(kind.height()))
  tallest = (limits + site.plans.structures.map(it => Int(it.height))).max() else 1
  factor = 72.0 / F64(tallest)
  top = 10.0 - label_pitch * F64(kinds.size)
  pitch = heights_width / F64(site.plans.structures.size)

  <svg
    class="heights"
    viewBox="0 {top} {heights_width} {118.0 - top}"
    role="img"
    aria-label="Heights against their limits"
  >
    for at, it in site.plans.structures {
      (x, width, height) = (pitch * (F64(at) + 0.2), pitch * 0.6, F64(it.height) * factor)
      y = ground_y - height
      <rect class="structure {it.status.name}" x={x} y={y} width={width} height={height}/>
      if drawing.roof_hatch(site, it) is some(hatch) {
        <rect
          class="hatch height"
          class.new={hatch.is_new}
          x={x}
          y={y}
          width={width}
          height={F64(hatch.excess) * factor}
        />
      }
      <Balloon at={Point { x: x + width / 2.0, y: ground_y + 14.0 }} number={at + 1}/>
    }
    for at, kind in kinds key at {
      label_y = top + 8.0 + label_pitch * F64(at)
      <path class="limit {kind.name}" d="M0 {ground_y - F64(limits[at]) * factor}h{heights_width}"/>
      <path class="limit sample {kind.name}" d="M0 {label_y}h30"/>
      <text class="limit-label" x="35" y={label_y}>
        "{kind.height().title} limit {feet(limits[at])}"
      </text>
    }
    <path class="lot" d="M0 {ground_y}h{heights_width}"/>
  </svg>
}

view Legend(site: Site) {
  <ul class="legend">
    <li><Swatch class="hatch new"/>"Crossing that needs a variance"</li>
    <li><Swatch class="hatch"/>"Existing crossing"</li>
    for kind in site.kinds() {
      limits = site.district.limits(kind)
      <li>
        <Swatch class="limit {kind.name}"/>
        "{kind.label} setbacks: front {feet(limits.front)}, sides {feet(limits.side)}, rear {feet(limits.rear)}"
      </li>
    }
  </ul>
}

view Swatch(...rect) {
  <svg viewBox="0 0 24 14" aria-hidden="true"><rect x="1" y="1" width="22" height="12" .../></svg>
}
