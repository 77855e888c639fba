// What the browser really inks on the plan. These sizes come from styles/drawing.css, and not from
// the code that they check.
import ./drawing { Dimension, hatches }
import ./envelope { Site }
import ./paper { Frame, Point, Scale }

// The style sheet draws hatching with an outline.
pub fn inked_hatching(site: Site) -> List<Frame> {
  hatches(site)
    .map(it => Scale(site).frame(it.ground))
    .map(it => Frame.centered_on(it.middle(), it.width + 2.25, it.height + 2.25))
}

// A label's figures are 10 high and at most 8 wide on average, inside a halo of 3.5.
pub fn inked_label(drawn: Dimension, at: Point) -> Frame {
  width = 8.0 * F64(drawn.label.char_count())
  x = match drawn.standard.measure {
    :left => at.x - width / 2.0
    :right => at.x + width / 2.0
    else => at.x
  }

  Frame.centered_on(Point { ..at, x }, width + 7.0, 17.0)
}

// The style sheet draws a circle this wide, with its rim.
pub fn inked_circle(at: Point) -> Frame { Frame.centered_on(at, 19.0, 19.0) }
