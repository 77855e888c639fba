// The figures in the compliance table.
import ./code { Standard }
import ./compliance { Verdict, needs_variance_at }
import ./envelope { Site, measure, offends_at }
import ./ground { Spot }
import ./plans { Structure }

pub data Row { standard: Standard, limit: Int, existing: Int?, proposed: Int?, verdict: Verdict }

// Returns how far the proposed figure is from meeting the standard.
pub fn Row.miss(self) -> Int { @standard.miss(@proposed else return 0, @limit) }

pub fn rows(site: Site, standard: Standard) -> List<Row> {
  // A variance has one row, with the figure and the relief that the text and the drawing ask for.
  claim result.count(row => row.verdict == :variance)
    == (if compliance.verdict(site, standard) == :variance { 1 } else { 0 })
  claim every row in result {
    if row.verdict == :variance {
      row.proposed == compliance.sought(site, standard)
        and row.miss() == compliance.relief(site, standard)
    }
  }

  whole = Row {
    standard,
    limit: site.district.limit(standard),
    existing: compliance.existing(site, standard),
    proposed: compliance.proposed(site, standard),
    verdict: compliance.verdict(site, standard),
  }

  [whole]
}

// Where the project leaves an old crossing alone, the table has an existing breach that's at least
// as large, whatever else needs a variance.
pub proof fn old_breaches_are_never_hidden(
  site: Site,
  standard: Standard,
  standing: Structure,
  spot: Spot,
) {
  require site.plans.structures.has(standing) and standing.fate == :kept
  require offends_at(site, standing, standard, spot) and not needs_variance_at(site, standard, spot)

  spec own = measure(standing, standard, site.plans.lot) else 0
  claim any row in rows(site, standard) {
    row.verdict == :existing and row.miss() >= standard.miss(own, site.district.limit(standard))
  }
}
