// What stands between a report and being final.
import ./attachment
import ./code { Criterion, Standard }
import ./compliance
import ./envelope { Site }
import ./facts { Facts }
import ./figures
import ./paragraph { Paragraph, Place }
import ./survey
import ./writing { Writing }

pub fn is_set_aside(site: Site, place: Place) -> Bool {
  standard = place.standard() else return false
  compliance.verdict(site, standard) != :variance
}

// Returns the standards that have words written for them, and need none.
pub fn set_aside(site: Site, writing: Writing) -> List<Standard> {
  Standard.all.filter(
    it => compliance.verdict(site, it) != :variance and not writing.about(it).is_empty()
  )
}

// Returns the findings that a standard needs and doesn't have.
pub fn unwritten(site: Site, writing: Writing, standard: Standard) -> List<Criterion> {
  claim every criterion: Criterion {
    result.has(criterion)
      == (compliance.verdict(site, standard) == :variance
        and not is_argued(writing, standard, criterion))
  }

  if compliance.verdict(site, standard) != :variance { return [] }
  Criterion.all.filter(criterion => not is_argued(writing, standard, criterion))
}

// Returns the paragraphs in which the missing findings are to be written.
pub fn blank_findings(site: Site, writing: Writing) -> List<Paragraph> {
  Standard.all.flat_map(standard => {
    unwritten(site, writing, standard).flat_map(it => writing.at(:finding(standard, it)))
  })
}

fn is_argued(writing: Writing, standard: Standard, criterion: Criterion) -> Bool {
  writing.paragraphs.any(it => it.place == :finding(standard, criterion) and it.is_written())
}

pub fn flagged(site: Site, writing: Writing) -> List<Paragraph> {
  claim result.is_empty() == has_no_flag(site, writing)

  now = figures.of(site)
  writing.paragraphs.filter(it => it.is_flagged(now) and not is_set_aside(site, it.place))
}

pub spec fn has_every_finding(site: Site, writing: Writing) -> Bool {
  every standard: Standard {
    if compliance.verdict(site, standard) == :variance {
      every criterion: Criterion {
        any it in writing.paragraphs {
          it.place == :finding(standard, criterion) and it.is_written()
        }
      }
    }
  }
}

pub spec fn has_no_flag(site: Site, writing: Writing) -> Bool {
  every it in writing.paragraphs {
    if it.is_flagged(figures.of(site)) {
      match it.place {
        :section(_) => false
        :finding(standard, _) | :condition(standard) =>
          compliance.verdict(site, standard) != :variance
      }
    }
  }
}

pub fn is_ready(facts: Facts, writing: Writing) -> Bool {
  claim result
    == (has_every_finding(facts.site(), writing)
      and has_no_flag(facts.site(), writing)
      and survey.is_kept_to(facts)
      and attachment.are_detached(facts.site().plans))

  site = facts.site()
  Standard.all.all(standard => unwritten(site, writing, standard).is_empty())
    and flagged(site, writing).is_empty()
    and survey.departures(facts).is_empty()
    and attachment.all(site.plans).is_empty()
}
