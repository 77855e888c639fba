import ./code { Kind }
import ./fixtures { built, house, site_with }
import ./ink { inked_circle, inked_hatching, inked_label }
import ./layout { Layout }
import ./plans { Lot, Status, Structure }
import ./sketches { LotSize, Sketch, Sketches, sketched }
import ./units { ft }

fn holds(outer: Frame, inner: Frame) -> Bool {
  outer.x <= inner.x <= outer.x + outer.width - inner.width
    and outer.y <= inner.y <= outer.y + outer.height - inner.height
}

fn expect_nothing_hidden(site: Site, plan: Layout) {
  scale = Scale(site)
  frames = site.plans.structures.map(it => scale.frame(it.footprint()))
  expect plan.numbers.map(it => it.number).sorted() == List.filled_by(frames.size, at => at + 1)
  var in_view = inked_hatching(site) + frames.filter(it => min(it.width, it.height) < 21.0)
  for it in plan.numbers {
    (circle, own) = (inked_circle(it.at), frames[it.number - 1])
    expect circle.is_clear_of(in_view)
    expect holds(Frame { x: 0.0, y: 0.0, width: paper_width, height: plan.height }, circle)
    if it.points_to is some(wall) {
      expect circle.is_clear_of(frames) and own.meets(Frame.centered_on(wall, 0.01, 0.01))
      for label in plan.labels {
        expect not circle.meets(inked_label(label.dimension, label.at))
      }
    } else {
      expect holds(own, circle)
    }

    in_view.push(circle)
  }
}

test "each number is in its structure or has a line to it, and hides nothing" (
  size: LotSize,
  sketches: Sketches,
) {
  site = sketched(size, sketches)
  expect_nothing_hidden(site, Layout(site))
}

test "a number that hides nothing stays in the middle of its structure" {
  site = site_with([house, fixtures.wing])
  expect Layout(site).numbers.map(it => it.at)
    == site.plans.structures.map(it => Scale(site).frame(it.footprint()).middle())
}

test "structures on one footprint keep their numbers inside while there's room" {
  site = site_with([house, house, Structure { ..house, status: :removed }])
  expect Layout(site).numbers.map(it => it.points_to is none) == [true, true, true]
  expect_nothing_hidden(site, Layout(site))
}

// The sheds stand in rows of 20 on a large lot, and those at its edges are hatched.
fn with_sheds(count: Size) -> Site {
  var site = site_with(List.filled_by(count, at => {
    built("Shed{at}", :accessory, :added, [8, 10, 9, at % 20 * 10, at / 20 * 12])
  }))

  site.plans.lot = Lot { width: ft(200), depth: ft(300) }
  site
}

test "the plan grows only once its paper is full, and still hides nothing" {
  (count, grows) = each((100, false), (300, true))
  site = with_sheds(count)
  plan = Layout(site)
  expect (plan.height > Scale(site).paper_height()) == grows
  expect_nothing_hidden(site, plan)
}

test "a flat lot whose labels fill the paper still has every number" {
  sketches: List<(Status, Kind, u8, u8, u8, u8)> = [
    (:kept, :accessory, 58, 0, 185, 0), (:kept, :principal, 0, 0, 0, 0),
    (:removed, :principal, 0, 0, 0, 0), (:added, :principal, 0, 1, 0, 0),
    (:added, :porch, 0, 0, 0, 0), (:kept, :porch, 0, 0, 0, 0),
    (:added, :accessory, 141, 0, 75, 1), (:added, :principal, 105, 1, 191, 0),
  ]
  site = sketched(:flat, sketches.map(((status, kind, left, front, width, depth)) => Sketch {
    status,
    kind,
    is_small: false,
    left,
    front,
    width,
    depth,
    height: 0,
  }))

  expect_nothing_hidden(site, Layout(site))
}
