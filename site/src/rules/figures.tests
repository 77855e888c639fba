import ./fixtures { house, site_with, wing }
import ./units { ft }

fn texts(structures: List<Structure>, prefix: Str) -> List<Text> {
  all = of(site_with(structures)).values()
  all.filter_map(it => "{try it.name.strip_prefix(prefix)} {it.value.text}")
}

test "a standard's figures" {
  expect texts([house, wing], "rear.") == [
    "limit 25 ft", "existing 38 ft", "proposed 20 ft", "sought 20 ft", "relief 5 ft",
    "existing_breach none", "new_area 100 sq ft", "new_work 1 structure",
  ]
  expect texts([house, wing], "coverage.") == [
    "limit 30%", "existing 20%", "proposed 26%", "sought none", "relief 0%",
    "existing_breach none", "new_area 360 sq ft",
  ]
}

test "an existing breach has the table's figure, alone or beside a variance" {
  structures: List<Structure> = [house, Structure { ..wing, left: each(ft(10), ft(7), ft(1)) }]
  expect texts(structures, "left.").has("existing_breach 2 ft")
}

test "the lot's figures, and a structure's" {
  expect texts([house, wing], "lot.") == [
    "width 60 ft",
    "depth 100 ft",
    "area 6,000 sq ft",
    "covered_now 1,200 sq ft",
    "covered 1,560 sq ft",
  ]
  expect texts([house, wing], "wing.") == [
    "width 20 ft", "depth 18 ft", "height 14 ft", "area 360 sq ft", "front 62 ft", "left 10 ft",
    "right 30 ft", "rear 20 ft",
  ]
}

test "the variances that are cited leave out an old breach" {
  expect texts([house], "report.") == ["variances no standard"]
  expect texts([house, Structure { ..wing, height: ft(30.01) }], "report.")
    == ["variances the rear setback and height standards"]
}

test "a change too small to show is still a change" {
  before =
    of(site_with([house, Structure { ..wing, depth: ft(18.01) }])).get("coverage.proposed")?.value
  after =
    of(site_with([house, Structure { ..wing, depth: ft(18.02) }])).get("coverage.proposed")?.value
  expect before?.text == "26.01%" and after?.text == "26.01%"
  expect before != after
}

test "areas that aren't whole hundredths are cited against the applicant" {
  var site = site_with([
    Structure { ..house, width: ft(30.01), depth: ft(40.01) },
    Structure { ..wing, width: ft(20.01), depth: ft(18.01) },
  ])
  site.plans.lot = plans.Lot { width: ft(60.01), depth: ft(100.99) }
  now = of(site)
  names = ["lot.area", "lot.covered_now", "lot.covered", "wing.area", "rear.new_area"]

  // In full, these are 6,060.4099, 1,200.7001, 1,560.8801, 360.3801 and 80.4402 square feet.
  expect names.filter_map(it => now.get(it)?.value.text)
    == ["6,060.4 sq ft", "1,200.71 sq ft", "1,560.89 sq ft", "360.39 sq ft", "80.45 sq ft"]
}

test "the least change in an area is a change, though areas are saved in a coarser unit" {
  areas = [1, 2, 8, 9, 10].map(width => {
    of(site_with([Structure { ..wing, width, depth: 1 }])).get("lot.covered")?.value
  })

  expect areas.all(it => it?.text == "0.01 sq ft") and Set.of(areas).size == 5
}
