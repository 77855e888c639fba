// The lot drawing, which is the plan with its key and the structures' heights.
import extra/zoomable { Zoomable }
import ../rules/drawing { Point }
import ../rules/envelope { Site }
import ../rules/units { feet }
import ./lot_plan { Balloon, LotPlan }

pub view LotDrawing(site: Site) {
  <figure class="drawing">
    <Zoomable label="Lot drawing"><LotPlan site={site}/></Zoomable>
    <figcaption>
      <ol class="key">
        for it in site.plans.structures {
          <li>
            <span>
              <b>{it.name}</b>", {it.kind.label.lower_ascii()}, {it.fate.label.lower_ascii()} "
            </span>
            <small>"{feet(it.width)} × {feet(it.depth)}, {feet(it.height)} high"</small>
          </li>
        }
      </ol>
      if not site.plans.structures.is_empty() { <Heights site={site}/> }
      <Legend site={site}/>
    </figcaption>
  </figure>
}

const heights_width = 220.0
const ground_y = 92.0

// The structures stand side by side under the height limit.
view Heights(site: Site) {
  limit = site.district.principal.height
  tallest = max(limit, site.plans.structures.map(it => Int(it.height)).max() else 1)
  factor = 72.0 / F64(tallest)
  limit_y = ground_y - F64(limit) * factor
  pitch = heights_width / F64(site.plans.structures.size)

  <svg
    class="heights"
    viewBox="0 0 {heights_width} 118"
    role="img"
    aria-label="Heights against the limit"
  >
    for at, it in site.plans.structures {
      (x, width, height) = (pitch * (F64(at) + 0.2), pitch * 0.6, F64(it.height) * factor)
      y = ground_y - height
      <rect class="structure {it.fate.name}" x={x} y={y} width={width} height={height}/>
      if drawing.roof_hatch(site, it) is some(hatch) {
        <rect
          class="hatch height"
          class.new={hatch.is_new}
          x={x}
          y={y}
          width={width}
          height={F64(hatch.excess) * factor}
        />
      }
      <Balloon at={Point { x: x + width / 2.0, y: ground_y + 14.0 }} number={at + 1}/>
    }
    <path class="limit" d="M0 {limit_y}h{heights_width}"/>
    <path class="lot" d="M0 {ground_y}h{heights_width}"/>
    <text class="limit-label" x="0" y="8">"Height limit {feet(limit)}"</text>
  </svg>
}

view Legend(site: Site) {
  district = site.district

  <ul class="legend">
    <li><Swatch class="hatch new"/>"Crossing that needs a variance"</li>
    <li><Swatch class="hatch"/>"Existing crossing"</li>
    <li>
      <Swatch class="limit"/>
      "Setbacks: front {feet(district.principal.front)}, sides {feet(district.principal.side)}, rear {feet(district.principal.rear)}"
    </li>
  </ul>
}

view Swatch(...rect) {
  <svg viewBox="0 0 24 14" aria-hidden="true"><rect x="1" y="1" width="22" height="12" .../></svg>
}
