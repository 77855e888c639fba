// Shows that the verdicts excuse no new work, blame no old work and keep the kinds apart.
part of compliance

// The table reports a breach exactly when the drawing has something to hatch.
pub proof fn breaches_are_hatched(site: Site, standard: Standard) {
  require standard != :coverage
  claim (verdict(site, standard) == :complies) == every it in site.plans.structures {
    it.status == :removed or site.crossing(it, standard).is_empty()
  }
}

// New work never takes fresh ground or air in a yard, or over the height limit, without a variance.
pub proof fn new_work_is_never_excused(
  site: Site,
  standard: Standard,
  work: Structure,
  spot: Spot,
) {
  require site.plans.structures.has(work) and work.status == :added
  require offends_at(site, work, standard, spot) and not is_built_up(site, spot, work)
  claim verdict(site, standard) == :variance
}

// The same, without the helpers: new work is held to its own kind's limits, and only a structure of
// that kind can excuse it.
pub proof fn no_other_kind_excuses_new_work(
  site: Site,
  standard: Standard,
  work: Structure,
  spot: Spot,
) {
  require site.plans.structures.has(work) and work.status == :added and work.footprint().has(spot)
  require standard.kind == work.kind

  spec own = match work.kind {
    :principal => site.district.principal
    :accessory => site.district.accessory
    :porch => site.district.porch
  }

  require match standard.measure {
    :front => spot.y < own.front
    :left => spot.x < own.side
    :right => spot.x >= site.plans.lot.width - own.side
    :rear => spot.y >= site.plans.lot.depth - own.rear
    :height => work.height > own.height
    :coverage => false
  }

  require every it in site.plans.structures {
    if it.kind == work.kind and it.status != :added and it.footprint().has(spot) {
      it.height < work.height
    }
  }

  claim verdict(site, standard) == :variance

  new_work_is_never_excused(site, standard, work, spot)
}

// A kind's verdicts and figures are the same whatever else is on the lot, and whatever the other
// kinds' limits are.
pub proof fn each_kind_is_judged_alone(site: Site, other: Site, kind: Kind, standard: Standard) {
  require standard.kind == kind and other.plans.lot == site.plans.lot
  require other.district.limits(kind) == site.district.limits(kind)
  require every it: Structure {
    if it.kind == kind {
      other.plans.structures.has(it) == site.plans.structures.has(it)
    }
  }

  claim existing(other, standard) == existing(site, standard)
  claim proposed(other, standard) == proposed(site, standard)
  claim verdict(other, standard) == verdict(site, standard)
  claim sought(other, standard) == sought(site, standard)

  prove standard != :coverage
  proof offends_alike(site, other, kind, standard)
  proof offends_alike(other, site, kind, standard)
  prove every it: Structure {
    offenders(other, standard).has(it) == offenders(site, standard).has(it)
  }

  prove if offenders(site, standard).first() is some(it) { offenders(other, standard).has(it) }
  prove if offenders(other, standard).first() is some(it) { offenders(site, standard).has(it) }
  prove offenders(other, standard).is_empty() == offenders(site, standard).is_empty()
  prove figure(other, offenders(other, standard), standard)
    == figure(site, offenders(site, standard), standard)
}

proof fn offends_alike(site: Site, other: Site, kind: Kind, standard: Standard) {
  require standard.kind == kind and other.plans.lot == site.plans.lot
  require other.district.limits(kind) == site.district.limits(kind)
  require every it: Structure {
    if it.kind == kind {
      other.plans.structures.has(it) == site.plans.structures.has(it)
    }
  }

  claim every it: Structure {
    if worsens(site, it, standard) { it.kind == kind and worsens(other, it, standard) }
  }
}

// The table leaves out no breach by leaving out a kind.
pub proof fn a_standard_without_rows_complies(site: Site, standard: Standard) {
  require not site.is_held_to(standard)
  claim verdict(site, standard) == :complies
}

// Nobody is sent for a variance over what stands there already.
pub proof fn old_work_is_never_blamed(site: Site, standard: Standard) {
  require standard != :coverage and verdict(site, standard) == :variance
  claim any work in site.plans.structures {
    work.status == :added and any spot: Spot {
      offends_at(site, work, standard, spot) and not is_built_up(site, spot, work)
    }
  }
}

// If the board grants what's sought, it has granted enough: were that figure the district's limit,
// the project would need no variance.
pub proof fn what_is_sought_is_enough(site: Site, standard: Standard, eased: District) {
  require sought(site, standard) == eased.limit(standard)
  require eased.counts_porches == site.district.counts_porches

  spec granted = Site { ..site, district: eased }
  claim verdict(granted, standard) != :variance

  // The granted limit is the looser, so whatever broke it would be among today's offenders.
  if standard != :coverage and offenders(granted, standard).first() is some(work) {
    prove relief(site, standard) > 0
    prove worsens(granted, work, standard)
    prove offenders(site, standard).has(work)
  }
}

// Coverage is judged as if nothing had been rounded.
pub proof fn coverage_is_exact(site: Site) {
  spec before = covered_area(site.standing_today(:coverage))
  spec after = covered_area(site.standing_once_built(:coverage))
  spec is_over = after * 10_000 > site.district.coverage * site.plans.lot.area()
  claim (verdict(site, :coverage) == :complies) == not is_over
  claim (verdict(site, :coverage) == :variance) == (is_over and after > before)
}
