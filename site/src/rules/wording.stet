// The sentences that the report writes for itself.
import ./code { Standard }
import ./compliance
import ./envelope { Site, measure }
import ./tabulation { Row }
import ./units

pub fn request(site: Site) -> List<Text> {
  needed = compliance.standards_with(site, :variance)
  need: Text = if needed.is_empty() {
    "no variance"
  } else {
    needed.size.with_noun("variance", "variances")
  }

  opening = "The lot is zoned {site.district.name}. The project needs {need}."
  [opening] + needed.map(standard => relief(site, standard))
}

fn relief(site: Site, standard: Standard) -> Text {
  sought = standard.show(compliance.sought(site, standard))
  "{standard.title}: to allow {sought}, where {rule(site, standard)}."
}

// This opens a standard's findings.
pub fn breach(site: Site, standard: Standard) -> Text {
  sought = standard.show(compliance.sought(site, standard))
  area = units.built_area(compliance.new_area(site, standard))
  (fact, extent) = match standard {
    :coverage => ("Buildings would cover {sought} of the lot", "to the ground that is covered")
    :height => ("The new work would be {sought} high", "of building that is too high")
    else => (
      "The new work would stand {sought} from the {standard.name} line",
      "of building in the required yard",
    )
  }

  "{fact}, where {rule(site, standard)}. The project adds {area} {extent}."
}

pub fn existing_breaches(site: Site) -> List<Text> {
  clauses = Standard.all.filter_map(standard => match compliance.verdict(site, standard) {
    :complies => none
    :existing => some(existing_breach(site, standard))
    :variance => breach_beside_variance(site, standard)
  })

  if clauses.is_empty() { return ["There is no existing breach to report separately."] }
  clauses
}

fn breach_beside_variance(site: Site, standard: Standard) -> Text? {
  var named = compliance.reported_apart(site, standard)
    .map(it => "{it.name} at {standard.show(measure(it, standard, site.plans.lot))}")
  last = try named.pop()
  all: Text = if named.is_empty() { last } else { "{named.join(", ")} and {last}" }
  "{standard.title}: {all}, where {rule(site, standard)}. "
    + "This is no worse than today, and is no part of the variance."
}

fn existing_breach(site: Site, standard: Standard) -> Text {
  before = standard.show(compliance.existing(site, standard))
  after = standard.show(compliance.proposed(site, standard))
  "{standard.title}: {before} today and {after} as proposed, where {rule(site, standard)}. "
    + "The project does not worsen this, so it needs no variance."
}

fn rule(site: Site, standard: Standard) -> Text {
  verb = if standard.is_setback() { "requires at least" } else { "allows at most" }
  "{standard.clause} {verb} {standard.show(site.district.limit(standard))}"
}

// Says how far a row is from meeting its standard, as in "2.5 ft short".
pub fn miss(row: Row) -> Text {
  if row.miss() == 0 { return "—" }
  "{row.standard.show(row.miss())} {if row.standard.is_setback() { "short" } else { "over" }}"
}
