// The plan as the browser draws it: what its numbers and labels cover.
import test_tabs { BoundingBox, BrowserTab, css, open_tab }
import ../driving { build, choose_from_cases, open_plans }
import ../reading { ground_of }
import ../rules/fixtures { built }
import ../rules/plans { Lot, Plans }
import ../rules/units { ft }

with test_tabs

fn boxes(tab: BrowserTab, selector: Str) -> List<BoundingBox> {
  tab.bounding_boxes(css(".plan {selector}"))
}

fn overlap(tab: BrowserTab, upper: Str, lower: Str) -> Bool {
  under = boxes(tab, lower)
  boxes(tab, upper).any(it => under.any(other => it.overlaps(other)))
}

// Says of each number whether it's wholly inside some structure.
fn are_inside(tab: BrowserTab) -> List<Bool> {
  structures = boxes(tab, ".structure")
  boxes(tab, ".balloon circle").map(it => structures.any(outer => {
    outer.x <= it.x <= outer.x + outer.width - it.width
      and outer.y <= it.y <= outer.y + outer.height - it.height
  }))
}

fn expect_all_in_view(tab: BrowserTab) {
  expect not overlap(tab, ".balloon circle", ".hatch")
  expect not overlap(tab, ".balloon circle", "text:not(.balloon text)")
  expect not overlap(tab, "text", ".hatch")
}

test "two small sheds on a large lot show whole, with their numbers beside them" {
  set_time_limit(120s)
  tab = open_plans(
    Plans {
      lot: Lot { width: ft(200), depth: ft(300) },
      structures: [
        built("Shed", :accessory, :added, [8, 10, 9, 1, 200]),
        built("Hut", :accessory, :added, [8, 10, 9, 2, 120]),
      ],
    },
    0,
  )
  tab.set_printing(each(false, true))
  expect_all_in_view(tab)
  expect not overlap(tab, ".balloon circle", ".structure")
    and not overlap(tab, "text", ".structure")
  expect tab.count(css(".plan .hatch.new")) == 2 and tab.count(css(".plan .pointer")) == 2
  expect tab.texts(css(".plan .dimension.variance text")) == ["1 ft"]
  (lines, circles, sheds) =
    (boxes(tab, ".pointer"), boxes(tab, ".balloon circle"), boxes(tab, ".structure"))
  for at, line in lines {
    ends = BoundingBox {
      x: line.x - 1.0,
      y: line.y - 1.0,
      width: line.width + 2.0,
      height: line.height + 2.0,
    }

    expect ends.overlaps(circles[at]) and ends.overlaps(sheds[at])
  }
}

test "a coop that's all hatched has its number beside it, and the other numbers stay inside" {
  set_time_limit(120s)
  tab = open_tab("/")
  choose_from_cases(tab, "220 Orchard Road")
  build(tab, "Accessory", "Coop", ["6", "6", "9"], ["2", "100"])
  expect_all_in_view(tab)
  expect are_inside(tab) == [true, true, true, false] and tab.count(css(".plan .pointer")) == 1
}

test "no number covers the hatching of a porch, or of the addition next to it" {
  set_time_limit(120s)
  tab = open_tab("/")
  build(tab, "Porch", "Porch", ["12", "8", "3"], ["20", "91.5"])
  expect_all_in_view(tab)
  expect ground_of(tab, ".hatch.new.porch") == [20.0, 32.0, 95.0, 99.5]
  expect are_inside(tab) == [true, true, true, true, false]
}

test "the lot's width doesn't hide the hatching of what runs over the rear line" {
  set_time_limit(120s)
  tab = open_tab("/")
  build(tab, "Principal", "Hut", ["10", "8", "9"], ["27", "116"])
  expect not overlap(tab, ".overall text", ".hatch")
}

test "a plan that's too crowded grows at its foot, and shows every number" {
  set_time_limit(120s)
  sheds = List.filled_by(40, at => built("Shed{at}", :accessory, :added, [8, 10, 9, at * 25, 5]))
  tab = open_plans(Plans { lot: Lot { width: ft(1000), depth: ft(20) }, structures: sheds }, 0)
  (plan, street) = (tab.bounding_box(css(".plan")), tab.bounding_box(css(".street text")))
  circles = boxes(tab, ".balloon circle")
  expect circles.size == 40 and circles.any(it => it.y > street.y + street.height)
  expect circles.all(it => it.y + it.height <= plan.y + plan.height)
  expect_all_in_view(tab)
}
