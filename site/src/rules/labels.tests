import ./code { Kind }
import ./fixtures { site_with, wing }
import ./ink { inked_hatching, inked_label }
import ./layout { Layout }
import ./plans { Status, Structure }
import ./sketches { LotSize, Sketch, Sketches, sketched }

fn expect_clear_labels(site: Site) {
  var frames = List<Frame>()
  for label in Layout(site).labels {
    frame = text_frame(label.dimension, label.at)
    expect not frames.any(it => it.meets(frame))
    expect not site.plans.standing_once_built()
      .any(it => Scale(site).frame(it.footprint()).meets(frame))
    frames.push(frame)
  }
}

test "no label hides another, or a structure" (sketches: [Sketch; 4]) {
  expect_clear_labels(sketched(:ordinary, sketches))
}

// The place and the size are in 300ths of a foot, as they were when a generated test found them.
fn sliver(status: Status, kind: Kind, corner: (Int, Int), size: (Int, Int)) -> Structure {
  Structure { ..wing, status, kind, left: corner.0, front: corner.1, width: size.0, depth: size.1 }
}

test "the labels are clear when every kind crowds one corner" {
  expect_clear_labels(site_with([
    sliver(:added, :principal, (3900, 105), (11026, 1)),
    sliver(:added, :accessory, (0, 0), (1, 1)),
    sliver(:added, :accessory, (60, 0), (46, 1)),
    sliver(:kept, :porch, (0, 105), (1, 1)),
  ]))
}

test "the labels are clear when every kind runs over the rear line" {
  expect_clear_labels(site_with([
    sliver(:added, :porch, (13560, 19635), (1, 5581)),
    sliver(:kept, :accessory, (0, 25305), (1, 4741)),
    sliver(:kept, :principal, (11160, 24150), (8956, 13981)),
    sliver(:kept, :principal, (0, 22890), (2656, 8761)),
  ]))
}

test "no label hides hatching" (size: LotSize, sketches: Sketches) {
  site = sketched(size, sketches)
  for label in Layout(site).labels {
    expect not inked_hatching(site).any(it => it.meets(inked_label(label.dimension, label.at)))
  }
}
