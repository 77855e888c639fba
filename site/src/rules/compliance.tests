import ./fixtures { house, site_with, wing }
import ./units { ft }

fn verdicts(structures: List<Structure>) -> List<Verdict> {
  site_with(structures).standards().map(standard => verdict(site_with(structures), standard))
}

test "an old breach is told apart from a new one" {
  site = site_with([house, wing])
  expect verdicts([house, wing])
    == [:complies, :existing, :complies, :variance, :complies, :complies]
  expect Standard.all.filter_map(it => existing(site, it))
    == [ft(22), ft(6), ft(24), ft(38), ft(26), 2000]
  expect Standard.all.filter_map(it => proposed(site, it))
    == [ft(22), ft(6), ft(24), ft(20), ft(26), 2600]
  expect relief(site, :rear) == ft(5) and relief(site, :left) == 0
}

test "an empty lot complies" { expect verdicts([]).all(it => it == :complies) }

test "the limit itself complies, and a hundredth of a foot past it doesn't" {
  expect verdict(site_with([Structure { ..wing, depth: ft(13) }]), :rear) == :complies
  expect verdict(site_with([Structure { ..wing, depth: ft(13.01) }]), :rear) == :variance
  expect verdict(site_with([Structure { ..wing, height: ft(30) }]), :height) == :complies
  expect verdict(site_with([Structure { ..wing, height: ft(30.01) }]), :height) == :variance
}

test "new work in a yard needs its own variance, even behind an old wall that's nearer" {
  site = site_with([house, Structure { ..wing, left: ft(7) }])
  expect verdict(site, :left) == :variance
  expect proposed(site, :left) == ft(6)
    and sought(site, :left) == ft(7)
    and relief(site, :left) == ft(1)
}

test "rebuilding in place worsens nothing, unless it's taller" {
  old_house = Structure { ..house, status: :removed }
  rebuilt = Structure { ..house, handle: "rebuilt", status: :added }
  expect verdict(site_with([old_house, rebuilt]), :left) == :existing
  expect verdict(site_with([old_house, Structure { ..rebuilt, height: ft(26.01) }]), :left)
    == :variance
  expect verdict(site_with([old_house]), :left) == :complies
}

test "an upper story adds no coverage, but a sliver of new ground does" {
  large = Structure { ..house, width: ft(47), depth: ft(40.01) }
  story = Structure { ..large, handle: "story", status: :added, height: ft(29) }
  sliver = site_with([large, Structure { ..wing, front: ft(70), width: 1, depth: 1 }])
  expect verdict(site_with([large, story]), :coverage) == :existing
  expect proposed(sliver, :coverage) == existing(sliver, :coverage)
  expect verdict(sliver, :coverage) == :variance
}

test "a structure over the lot line has a negative setback" {
  site = site_with([Structure { ..wing, depth: ft(40) }])
  expect proposed(site, :rear) == -ft(2) and relief(site, :rear) == ft(27)
}

test "a porch that doesn't count is no excuse for building on its ground" {
  large = Structure { ..house, width: ft(47) }
  porch = Structure { ..wing, handle: "porch", kind: :porch, status: each(:kept, :removed) }
  var site = site_with([large, porch, wing])
  expect verdict(site, :coverage) == :existing
  site.district.counts_porches = false
  expect verdict(site, :coverage) == :variance and new_area(site, :coverage) == ft(20) * ft(18)
}
