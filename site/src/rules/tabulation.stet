// The figures in the compliance table.
import ./code { Standard }
import ./compliance { Verdict, needs_variance_at }
import ./envelope { Site, measure, offends_at }
import ./ground { Spot }
import ./plans { Structure }

// A standard has one row, unless an old breach is reported beside its variance.
pub table Part | suffix: Str {
  whole        | ""
  new_work     | ", new work"
  existing     | ", existing"
}

pub data Row {
  standard: Standard,
  part: Part,
  limit: Int,
  existing: Int?,
  proposed: Int?,
  verdict: Verdict,
}

// Returns how far the proposed figure is from meeting the standard.
pub fn Row.miss(self) -> Int { @standard.miss(@proposed else return 0, @limit) }

pub fn rows(site: Site, standard: Standard) -> List<Row> {
  // A variance has one row, with the figure and the relief that the text and the drawing ask for.
  claim result.count(row => row.verdict == :variance)
    == (if compliance.verdict(site, standard) == :variance { 1 } else { 0 })
  claim every row in result {
    if row.verdict == :variance {
      row.proposed == compliance.sought(site, standard)
        and row.miss() == compliance.relief(site, standard)
    }
  }

  // A row says that it complies exactly when its own figure meets its own limit.
  claim every row in result {
    row.standard == standard
      and row.limit == site.district.limit(standard)
      and (row.verdict == :complies) == (row.miss() == 0)
  }

  claim every row in result {
    row.existing == if row.part == :new_work { none } else { compliance.existing(site, standard) }
  }

  claim if compliance.verdict(site, standard) != :variance {
    result.size == 1 and result[0].proposed == compliance.proposed(site, standard)
  }

  // A variance has a second row exactly when structures are reported apart, with their figure.
  spec beside = compliance.reported_apart(site, standard)
  claim result.size == (if beside.is_empty() { 1 } else { 2 })
  claim result[0].part == (if beside.is_empty() { Part.whole } else { :new_work })
  claim if result.get(1) is some(row) {
    row.part == :existing
      and row.verdict == :existing
      and compliance.is_figure_of(site, beside, standard, row.proposed)
  }

  verdict = compliance.verdict(site, standard)
  whole = Row {
    standard,
    part: :whole,
    limit: site.district.limit(standard),
    existing: compliance.existing(site, standard),
    proposed: if verdict == :variance {
      compliance.sought(site, standard)
    } else {
      compliance.proposed(site, standard)
    },
    verdict,
  }

  apart = compliance.reported_apart(site, standard)
  if apart.is_empty() { return [whole] }

  // Both rows miss the standard.
  prove apart.has(apart[0]) and verdict == :variance
  prove not site.crossing(apart[0], standard).is_empty()
  prove compliance.relief(site, standard) > 0
  [
    Row { ..whole, part: :new_work, existing: none },
    Row {
      ..whole,
      part: :existing,
      proposed: compliance.figure(site, apart, standard),
      verdict: :existing,
    },
  ]
}

pub fn all_rows(site: Site) -> List<Row> {
  claim every row: Row {
    result.has(row) == (site.is_held_to(row.standard) and rows(site, row.standard).has(row))
  }

  prove every standard in site.standards() {
    every row in rows(site, standard) { row.standard == standard }
  }

  all = site.standards().flat_map(standard => rows(site, standard))
  prove every row: Row {
    if site.is_held_to(row.standard) and rows(site, row.standard).has(row) { all.has(row) }
  } by {
    prove site.standards().has(row.standard)
  }

  all
}

// Returns how far the standard's existing breach is from the limit, if the table has one.
pub fn existing_breach(site: Site, standard: Standard) -> Int? {
  claim (result is none) == rows(site, standard).all(row => row.verdict != :existing)
  claim every row in rows(site, standard) {
    if row.verdict == :existing { result == row.miss() }
  }

  rows(site, standard).first_where(row => row.verdict == :existing)?.miss()
}

// Where the project leaves an old crossing alone, the table has an existing breach that's at least
// as large, whatever else needs a variance.
pub proof fn old_breaches_are_never_hidden(
  site: Site,
  standard: Standard,
  standing: Structure,
  spot: Spot,
) {
  require site.plans.structures.has(standing) and standing.status == :kept
  require offends_at(site, standing, standard, spot) and not needs_variance_at(site, standard, spot)

  spec own = measure(standing, standard, site.plans.lot) else 0
  claim any row in rows(site, standard) {
    row.verdict == :existing and row.miss() >= standard.miss(own, site.district.limit(standard))
  }
}

// A wall that's nearer the line than the figure sought is the table's existing breach.
pub proof fn a_nearer_wall_has_its_row(site: Site, side: Standard) {
  require side.is_setback() and compliance.verdict(site, side) == :variance
  require compliance.proposed(site, side) != compliance.sought(site, side)
  claim rows(site, side).get(1) is some(row)
    and row.verdict == :existing
    and row.proposed == compliance.proposed(site, side)

  // No new work reaches that wall's outer corner.
  nearest = compliance.proposed(site, side)
  if site.standing_once_built(side).first_where(it => measure(it, side, site.plans.lot) == nearest)
      is some(wall) {
    whole = wall.footprint()
    corner = if side.measure is :front | :left {
      Spot { x: whole.left, y: whole.front }
    } else {
      Spot { x: whole.right - 1, y: whole.rear - 1 }
    }

    prove offends_at(site, wall, side, corner)
    prove every work in site.plans.structures {
      if compliance.worsens(site, work, side) { not offends_at(site, work, side, corner) }
    } by {
      prove compliance.offenders(site, side).has(work)
    }

    prove not needs_variance_at(site, side, corner)
    apart = compliance.reported_apart(site, side)
    prove apart.has(wall)

    // And nothing that's reported with it is nearer.
    prove every it in apart { site.standing_once_built(side).has(it) } by { prove apart.has(it) }
    prove compliance.is_figure_of(site, apart, side, nearest)
  }
}
