// The figures in the compliance table.
import ./code { Standard }
import ./compliance { Verdict, needs_variance_at }
import ./envelope { Site, measure, offends_at }
import ./ground { Spot }
import ./plans { Structure }

// A standard has one row, unless an old breach is reported beside its variance.
pub table Part | suffix: Str {
  whole        | ""
  new_work     | ", new work"
  existing     | ", existing"
}

pub data Row {
  standard: Standard,
  part: Part,
  limit: Int,
  existing: Int?,
  proposed: Int?,
  verdict: Verdict,
}

// Returns how far the proposed figure is from meeting the standard.
pub fn Row.miss(self) -> Int { @standard.miss(@proposed else return 0, @limit) }

pub fn rows(site: Site, standard: Standard) -> List<Row> {
  // A variance has one row, with the figure and the relief that the text and the drawing ask for.
  claim result.count(row => row.verdict == :variance)
    == (if compliance.verdict(site, standard) == :variance { 1 } else { 0 })
  claim every row in result {
    if row.verdict == :variance {
      row.proposed == compliance.sought(site, standard)
        and row.miss() == compliance.relief(site, standard)
    }
  }

  verdict = compliance.verdict(site, standard)
  whole = Row {
    standard,
    part: :whole,
    limit: site.district.limit(standard),
    existing: compliance.existing(site, standard),
    proposed: if verdict == :variance {
      compliance.sought(site, standard)
    } else {
      compliance.proposed(site, standard)
    },
    verdict,
  }

  apart = compliance.reported_apart(site, standard)
  if apart.is_empty() { return [whole] }
  [
    Row { ..whole, part: :new_work, existing: none },
    Row {
      ..whole,
      part: :existing,
      proposed: compliance.figure(site, apart, standard),
      verdict: :existing,
    },
  ]
}

// Where the project leaves an old crossing alone, the table has an existing breach that's at least
// as large, whatever else needs a variance.
pub proof fn old_breaches_are_never_hidden(
  site: Site,
  standard: Standard,
  standing: Structure,
  spot: Spot,
) {
  require site.plans.structures.has(standing) and standing.fate == :kept
  require offends_at(site, standing, standard, spot) and not needs_variance_at(site, standard, spot)

  spec own = measure(standing, standard, site.plans.lot) else 0
  claim any row in rows(site, standard) {
    row.verdict == :existing and row.miss() >= standard.miss(own, site.district.limit(standard))
  }

  if compliance.verdict(site, standard) == :variance {
    prove compliance.reported_apart(site, standard).has(standing)
  }
}
