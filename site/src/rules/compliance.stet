// The verdict on each standard. The text, the table and the drawing all take theirs from here.
import ./code { District, Kind, Standard }
import ./envelope { Site, is_built_up, measure, offends_at }
import ./ground { Rect, Spot }
import ./plans { Structure, covered_area }
import ./units

part proofs/compliance

pub table Verdict | label: Str {
  complies        | "Complies"
  existing        | "Existing, not worsened"
  variance        | "Variance needed"
}

// The amount is the nearest distance, the greatest height, or the share of the lot that's covered,
// rounded up. With no structures, there's no distance or height.
pub spec fn is_figure_of(
  site: Site,
  structures: [Structure],
  standard: Standard,
  found: Int?,
) -> Bool {
  lot = site.plans.lot
  amount = found else return standard != :coverage and structures.is_empty()
  if standard == :coverage {
    return (amount - 1) * lot.area() < covered_area(structures) * 10_000 <= amount * lot.area()
  }

  (any it in structures { measure(it, standard, lot) == amount }) and every it in structures {
    measure(it, standard, lot) is some(own)
      and (if standard.measure == :height { own <= amount } else { own >= amount })
  }
}

pub fn figure(site: Site, structures: [Structure], standard: Standard) -> Int? {
  claim is_figure_of(site, structures, standard, result)

  lot = site.plans.lot
  if standard == :coverage { return units.share_of(covered_area(structures), lot.area()) }
  figures = structures.filter_map(it => measure(it, standard, lot))
  if standard.is_setback() { figures.min() } else { figures.max() }
}

pub fn existing(site: Site, standard: Standard) -> Int? {
  spec today = site.plans.structures.filter(it => it.status != :added and site.counts(it, standard))
  claim is_figure_of(site, today, standard, result)

  figure(site, site.standing_today(standard), standard)
}

pub fn proposed(site: Site, standard: Standard) -> Int? {
  spec once_built =
    site.plans.structures.filter(it => it.status != :removed and site.counts(it, standard))
  claim is_figure_of(site, once_built, standard, result)

  figure(site, site.standing_once_built(standard), standard)
}

// Returns how far the finished project is from meeting the standard.
pub fn miss(site: Site, standard: Standard) -> Int {
  standard.miss(proposed(site, standard) else return 0, site.district.limit(standard))
}

// The structure is new, and breaks the standard where nothing of its kind and as tall stands today.
pub spec fn worsens(site: Site, work: Structure, standard: Standard) -> Bool {
  work.status == :added and any spot: Spot {
    offends_at(site, work, standard, spot) and not is_built_up(site, spot, work)
  }
}

// Returns the new structures that create or worsen a breach of a setback or the height limit.
pub fn offenders(site: Site, standard: Standard) -> List<Structure> {
  claim every it: Structure {
    result.has(it) == (site.plans.structures.has(it) and worsens(site, it, standard))
  }

  site.plans.new_work().filter(it => not site.new_crossing(it, standard).is_empty())
}

// New work breaks the standard on this spot, and nothing of its kind and as tall stands there
// today.
pub spec fn needs_variance_at(site: Site, standard: Standard, spot: Spot) -> Bool {
  any work in site.plans.structures {
    work.status == :added
      and offends_at(site, work, standard, spot)
      and not is_built_up(site, spot, work)
  }
}

pub fn new_ground(site: Site, standard: Standard) -> List<Rect> {
  claim every spot: Spot {
    ground.covers(result, spot) == needs_variance_at(site, standard, spot)
  }

  site.plans.new_work().flat_map(it => site.new_crossing(it, standard))
}

fn added_coverage(site: Site) -> Int {
  covered_area(site.standing_once_built(:coverage)) - covered_area(site.standing_today(:coverage))
}

// Returns the ground that's newly in a yard, newly over the height limit or newly covered.
pub fn new_area(site: Site, standard: Standard) -> Int {
  spec gained =
    covered_area(site.standing_once_built(standard)) - covered_area(site.standing_today(standard))
  claim result
    == if standard == :coverage {
      max(0, gained)
    } else {
      ground.spots_under(new_ground(site, standard), plans.all_ground)
    }

  if standard == :coverage { return max(0, added_coverage(site)) }
  ground.area_under(new_ground(site, standard))
}

fn is_worsened(site: Site, standard: Standard) -> Bool {
  if standard == :coverage { return added_coverage(site) > 0 }
  not offenders(site, standard).is_empty()
}

pub fn verdict(site: Site, standard: Standard) -> Verdict {
  if miss(site, standard) == 0 { return :complies }
  if is_worsened(site, standard) { :variance } else { :existing }
}

pub fn standards_with(site: Site, wanted: Verdict) -> List<Standard> {
  claim every standard: Standard {
    result.count_of(standard) == (if verdict(site, standard) == wanted { 1 } else { 0 })
  }

  Standard.all.filter(standard => verdict(site, standard) == wanted)
}

// Returns the figure that a variance would allow. That's the new work's own, since an old wall
// that's nearer the line needs no variance and shouldn't be granted one.
pub fn sought(site: Site, standard: Standard) -> Int? {
  claim (result is none) == (verdict(site, standard) != :variance)
  claim if result is not none {
    among = if standard == :coverage {
      site.standing_once_built(standard)
    } else {
      offenders(site, standard)
    }

    is_figure_of(site, among, standard, result)
  }

  if verdict(site, standard) != :variance { return none }
  if standard == :coverage { return proposed(site, standard) }
  figure(site, offenders(site, standard), standard)
}

pub fn relief(site: Site, standard: Standard) -> Int {
  // A variance never looks like a request for nothing.
  claim if verdict(site, standard) == :variance { result > 0 } else { result == 0 }
  claim if sought(site, standard) is some(asked) {
    limits = site.district.limits(standard.kind else :principal)
    result == match standard.measure {
      :front => limits.front - asked
      :left | :right => limits.side - asked
      :rear => limits.rear - asked
      :height => asked - limits.height
      :coverage => asked - site.district.coverage
    }
  }

  standard.miss(sought(site, standard) else return 0, site.district.limit(standard))
}

// Returns the structures whose old breaches are reported beside a standard's variance. One that's
// wholly under ground that needs the variance has nothing left to report.
pub fn reported_apart(site: Site, standard: Standard) -> List<Structure> {
  claim every it: Structure {
    result.has(it)
      == (verdict(site, standard) == :variance
        and site.plans.structures.has(it)
        and it.status != :removed
        and not worsens(site, it, standard)
        and any spot: Spot {
          offends_at(site, it, standard, spot) and not needs_variance_at(site, standard, spot)
        })
  }

  if verdict(site, standard) != :variance { return [] }
  worsened = new_ground(site, standard)
  blamed = offenders(site, standard)

  // The corner of any piece that's left is such a spot.
  prove every it in site.standing_once_built(standard) {
    if not site.crossing(it, standard).without(worsened).is_empty() {
      any spot: Spot {
        offends_at(site, it, standard, spot) and not needs_variance_at(site, standard, spot)
      }
    }
  } by {
    pieces = site.crossing(it, standard).without(worsened)
    corner = Spot { x: pieces[0].left, y: pieces[0].front }
    prove ground.covers(pieces, corner)
    prove offends_at(site, it, standard, corner) and not needs_variance_at(site, standard, corner)
  }

  site.standing_once_built(standard).filter(it => {
    not blamed.has(it) and not site.crossing(it, standard).without(worsened).is_empty()
  })
}
