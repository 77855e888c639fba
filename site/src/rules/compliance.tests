import ./fixtures { house, site_with, wing }

fn verdicts(structures: List<Structure>) -> List<Verdict> {
  site_with(structures).standards().map(standard => verdict(site_with(structures), standard))
}

test "an old breach is told apart from a new one" {
  site = site_with([house, wing])
  expect verdicts([house, wing])
    == [:complies, :existing, :complies, :variance, :complies, :complies]
  expect Standard.all.filter_map(it => existing(site, it)) == [2200, 600, 2400, 3800, 2600, 2000]
  expect Standard.all.filter_map(it => proposed(site, it)) == [2200, 600, 2400, 2000, 2600, 2600]
  expect relief(site, :rear) == 500 and relief(site, :left) == 0
}

test "an empty lot complies" { expect verdicts([]).all(it => it == :complies) }

test "the limit itself complies, and a hundredth of a foot past it doesn't" {
  expect verdict(site_with([Structure { ..wing, depth: 1300 }]), :rear) == :complies
  expect verdict(site_with([Structure { ..wing, depth: 1301 }]), :rear) == :variance
  expect verdict(site_with([Structure { ..wing, height: 3000 }]), :height) == :complies
  expect verdict(site_with([Structure { ..wing, height: 3001 }]), :height) == :variance
}

test "new work in a yard needs its own variance, even behind an old wall that's nearer" {
  site = site_with([house, Structure { ..wing, left: 700 }])
  expect verdict(site, :left) == :variance
  expect proposed(site, :left) == 600 and sought(site, :left) == 700 and relief(site, :left) == 100
}

test "rebuilding in place worsens nothing, unless it's taller" {
  old_house = Structure { ..house, fate: :removed }
  rebuilt = Structure { ..house, handle: "rebuilt", fate: :added }
  expect verdict(site_with([old_house, rebuilt]), :left) == :existing
  expect verdict(site_with([old_house, Structure { ..rebuilt, height: 2601 }]), :left) == :variance
  expect verdict(site_with([old_house]), :left) == :complies
}

test "an upper story adds no coverage, but a sliver of new ground does" {
  large = Structure { ..house, width: 4700, depth: 4001 }
  story = Structure { ..large, handle: "story", fate: :added, height: 2900 }
  sliver = site_with([large, Structure { ..wing, front: 7000, width: 1, depth: 1 }])
  expect verdict(site_with([large, story]), :coverage) == :existing
  expect proposed(sliver, :coverage) == existing(sliver, :coverage)
  expect verdict(sliver, :coverage) == :variance
}

test "a structure over the lot line has a negative setback" {
  site = site_with([Structure { ..wing, depth: 4000 }])
  expect proposed(site, :rear) == -200 and relief(site, :rear) == 2700
}

test "a porch that doesn't count is no excuse for building on its ground" {
  large = Structure { ..house, width: 4700 }
  porch = Structure { ..wing, handle: "porch", kind: :porch, fate: each(:kept, :removed) }
  var site = site_with([large, porch, wing])
  expect verdict(site, :coverage) == :existing
  site.district.counts_porches = false
  expect verdict(site, :coverage) == :variance and new_area(site, :coverage) == 2000 * 1800
}
