// The sentences that the report writes for itself.
import ./code { Standard }
import ./compliance
import ./envelope { Site, measure }
import ./tabulation { Row }
import ./units

const no_existing_breach: Text = "There is no existing breach to report separately."

pub fn request(site: Site) -> List<Text> {
  // After its opening, it asks for each variance with the figure sought, and for nothing else.
  spec variances = compliance.standards_with(site, :variance)
  claim result.size == 1 + variances.size
  claim every at, standard in variances { asks_for(result[1 + at], site, standard) }

  needed = compliance.standards_with(site, :variance)
  need: Text = if needed.is_empty() {
    "no variance"
  } else {
    needed.size.with_noun("variance", "variances")
  }

  opening = "The lot is zoned {site.district.name}. The project needs {need}."
  [opening] + needed.map(standard => relief(site, standard))
}

spec fn asks_for(clause: Str, site: Site, standard: Standard) -> Bool {
  sought = standard.show(compliance.sought(site, standard))
  clause.starts_with("{standard.title}: to allow {sought}, ")
}

fn relief(site: Site, standard: Standard) -> Text {
  claim asks_for(result, site, standard)

  sought = standard.show(compliance.sought(site, standard))
  "{standard.title}: to allow {sought}, where {rule(site, standard)}."
}

// This opens a standard's findings.
pub fn breach(site: Site, standard: Standard) -> Text {
  claim result.contains(" {standard.show(compliance.sought(site, standard))} ")
  claim result.contains(" adds {units.built_area(compliance.new_area(site, standard))} ")

  sought = standard.show(compliance.sought(site, standard))
  area = units.built_area(compliance.new_area(site, standard))
  (fact, extent) = match standard.measure {
    :coverage => ("Buildings would cover {sought} of the lot", "to the ground that is covered")
    :height => ("The new work would be {sought} high", "of building that is too high")
    else => (
      "The new work would stand {sought} from the {standard.measure.name} line",
      "of building in the required yard",
    )
  }

  "{fact}, where {rule(site, standard)}. The project adds {area} {extent}."
}

pub fn existing_breaches(site: Site) -> List<Text> {
  // There's a clause for each existing breach in the table, in the same order, and no other.
  spec old_rows = tabulation.all_rows(site).filter(row => row.verdict == :existing)
  claim if old_rows.is_empty() {
    result == [no_existing_breach]
  } else {
    result.size == old_rows.size
  }

  claim every at, row in old_rows { reports(result[at], row) }

  breaches = tabulation.all_rows(site).filter(row => row.verdict == :existing)
  if breaches.is_empty() { return [no_existing_breach] }
  breaches.map(row => existing_breach(site, row))
}

// Beside a variance, a clause goes on to name structures, which is only tested.
spec fn reports(clause: Str, row: Row) -> Bool {
  if row.part != :whole { return clause.starts_with("{row.standard.title}: ") }
  (before, after) = (row.standard.show(row.existing), row.standard.show(row.proposed))
  clause.starts_with("{row.standard.title}: {before} today and {after} as proposed, ")
}

fn existing_breach(site: Site, row: Row) -> Text {
  claim reports(result, row)

  standard = row.standard
  if row.part != :whole { return breach_beside_variance(site, standard) }
  (before, after) = (standard.show(row.existing), standard.show(row.proposed))
  "{standard.title}: {before} today and {after} as proposed, where {rule(site, standard)}. "
    + "The project does not worsen this, so it needs no variance."
}

fn breach_beside_variance(site: Site, standard: Standard) -> Text {
  var named = compliance.reported_apart(site, standard)
    .map(it => "{it.name} at {standard.show(measure(it, standard, site.plans.lot))}")
  last = named.pop() else panic("a row beside a variance is always some structure's")
  all: Text = if named.is_empty() { last } else { "{named.join(", ")} and {last}" }
  "{standard.title}: {all}, where {rule(site, standard)}. "
    + "This is no worse than today, and is no part of the variance."
}

fn rule(site: Site, standard: Standard) -> Text {
  verb = if standard.is_setback() { "requires at least" } else { "allows at most" }
  "{standard.clause} {verb} {standard.show(site.district.limit(standard))}"
}

// Says how far a row is from meeting its standard, as in "2.5 ft short".
pub fn miss(row: Row) -> Text {
  if row.miss() == 0 { return "—" }
  "{row.standard.show(row.miss())} {if row.standard.is_setback() { "short" } else { "over" }}"
}
