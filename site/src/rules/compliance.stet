// The verdict on each standard. The text, the table and the drawing all take theirs from here.
import ./code { Standard }
import ./envelope { Site, is_built_up, measure, offends_at }
import ./ground { Rect, Spot }
import ./plans { Structure, covered_area }
import ./units

pub table Verdict | label: Str {
  complies        | "Complies"
  existing        | "Existing, not worsened"
  variance        | "Variance needed"
}

// Returns the nearest distance, the greatest height or the share of the lot that's covered.
pub fn figure(site: Site, structures: [Structure], standard: Standard) -> Int? {
  lot = site.plans.lot
  if standard == :coverage { return units.share_of(covered_area(structures), lot.area()) }
  figures = structures.filter_map(it => measure(it, standard, lot))
  if standard.is_setback() { figures.min() } else { figures.max() }
}

pub fn existing(site: Site, standard: Standard) -> Int? {
  figure(site, site.plans.existing(), standard)
}

pub fn proposed(site: Site, standard: Standard) -> Int? {
  figure(site, site.plans.proposed(), standard)
}

// Returns how far the finished project is from meeting the standard.
pub fn miss(site: Site, standard: Standard) -> Int {
  standard.miss(proposed(site, standard) else return 0, site.district.limit(standard))
}

// Returns the new structures that create or worsen a breach of a setback or the height limit.
pub fn offenders(site: Site, standard: Standard) -> List<Structure> {
  site.plans.new_work().filter(it => not site.new_crossing(it, standard).is_empty())
}

// New work breaks the standard on this spot, and nothing as tall stands there today.
pub spec fn needs_variance_at(site: Site, standard: Standard, spot: Spot) -> Bool {
  any work in site.plans.structures {
    work.fate == :added
      and offends_at(site, work, standard, spot)
      and not is_built_up(site, spot, work.height)
  }
}

pub fn new_ground(site: Site, standard: Standard) -> List<Rect> {
  claim every spot: Spot {
    ground.covers(result, spot) == needs_variance_at(site, standard, spot)
  }

  site.plans.new_work().flat_map(it => site.new_crossing(it, standard))
}

fn added_coverage(site: Site) -> Int {
  covered_area(site.plans.proposed()) - covered_area(site.plans.existing())
}

// Returns the ground that's newly in a yard, newly over the height limit or newly covered.
pub fn new_area(site: Site, standard: Standard) -> Int {
  if standard == :coverage { return max(0, added_coverage(site)) }
  ground.area_under(new_ground(site, standard))
}

fn is_worsened(site: Site, standard: Standard) -> Bool {
  if standard == :coverage { return added_coverage(site) > 0 }
  not offenders(site, standard).is_empty()
}

pub fn verdict(site: Site, standard: Standard) -> Verdict {
  if miss(site, standard) == 0 { return :complies }
  if is_worsened(site, standard) { :variance } else { :existing }
}

pub fn standards_with(site: Site, wanted: Verdict) -> List<Standard> {
  Standard.all.filter(standard => verdict(site, standard) == wanted)
}

// Returns the figure that a variance would allow. That's the new work's own, since an old wall
// that's nearer the line needs no variance and shouldn't be granted one.
pub fn sought(site: Site, standard: Standard) -> Int? {
  if verdict(site, standard) != :variance { return none }
  if standard == :coverage { return proposed(site, standard) }
  figure(site, offenders(site, standard), standard)
}

pub fn relief(site: Site, standard: Standard) -> Int {
  standard.miss(sought(site, standard) else return 0, site.district.limit(standard))
}

// Returns the structures whose old breaches are reported beside a standard's variance. One that's
// wholly under ground that needs the variance has nothing left to report.
pub fn reported_apart(site: Site, standard: Standard) -> List<Structure> {
  if verdict(site, standard) != :variance { return [] }
  worsened = new_ground(site, standard)
  blamed = offenders(site, standard)
  site.plans.proposed().filter(it => {
    not blamed.has(it) and not site.crossing(it, standard).without(worsened).is_empty()
  })
}

// The table reports a breach exactly when the drawing has something to hatch.
pub proof fn breaches_are_hatched(site: Site, standard: Standard) {
  require standard != :coverage
  claim (verdict(site, standard) == :complies) == every it in site.plans.structures {
    it.fate == :removed or site.crossing(it, standard).is_empty()
  }
}

// New work never takes fresh ground or air in a yard, or over the height limit, without a variance.
pub proof fn new_work_is_never_excused(
  site: Site,
  standard: Standard,
  work: Structure,
  spot: Spot,
) {
  require site.plans.structures.has(work) and work.fate == :added
  require offends_at(site, work, standard, spot) and not is_built_up(site, spot, work.height)
  claim verdict(site, standard) == :variance
}

// Nobody is sent for a variance over what stands there already.
pub proof fn old_work_is_never_blamed(site: Site, standard: Standard) {
  require standard != :coverage and verdict(site, standard) == :variance
  claim any work in site.plans.structures {
    work.fate == :added and any spot: Spot {
      offends_at(site, work, standard, spot) and not is_built_up(site, spot, work.height)
    }
  }

  // The corner of any offender's new crossing is such a spot.
  offender = offenders(site, standard)[0]
  pieces = site.new_crossing(offender, standard)
  corner = Spot { x: pieces[0].left, y: pieces[0].front }
  prove ground.covers(pieces, corner)
  prove offends_at(site, offender, standard, corner)
  prove not is_built_up(site, corner, offender.height)
}

// Coverage is judged as if nothing had been rounded.
pub proof fn coverage_is_exact(site: Site) {
  spec before = covered_area(site.plans.existing())
  spec after = covered_area(site.plans.proposed())
  spec is_over = after * 10_000 > site.district.coverage * site.plans.lot.area()
  claim (verdict(site, :coverage) == :complies) == not is_over
  claim (verdict(site, :coverage) == :variance) == (is_over and after > before)
}
