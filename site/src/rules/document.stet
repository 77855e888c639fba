// Lays a report out as numbered chapters and clauses.
import ./code { Standard }
import ./compliance
import ./facts { Facts, letter }
import ./paragraph { Paragraph }
import ./report { Report }
import ./revision
import ./wording
import ./writing { Section }

pub type Matter = generated(Text) | written(Paragraph) | drawing | compliance_table

// `argues` is the standard whose findings these are, if they're findings.
pub data Chapter { title: Text, clauses: List<Matter>, argues: Standard? = none }

spec fn prints(all: [Chapter], matter: Matter) -> Bool {
  any chapter in all { chapter.clauses.has(matter) }
}

// This is one of the standard's findings, or a condition of it that has been written.
spec fn belongs_in_findings(paragraph: Paragraph, standard: Standard) -> Bool {
  match paragraph.place {
    :section(_) => false
    :finding(own, _) => own == standard
    :condition(own) => own == standard and paragraph.is_written()
  }
}

// Chapters and their clauses are numbered by their positions here.
pub fn chapters(report: Report) -> List<Chapter> {
  spec site = report.facts.site()
  spec sections = report.writing.sections

  // The section for findings becomes one chapter for each variance, and none for anything else.
  claim every standard: Standard {
    result.count(it => it.argues == standard)
      == if compliance.verdict(site, standard) == :variance {
        sections.count(it => it.kind == :findings)
      } else {
        0
      }
  }

  claim every chapter in result { holds_its_own(chapter, report) }

  claim every section in sections {
    every matter: Matter {
      if is_owed(report, section, matter) { prints(result, matter) }
    }
  }

  var all = List<Chapter>()
  for section in report.writing.sections { all.append(chapters_of(report, section)) }
  all
}

// A standard's chapter states its breach, and has all of its findings and conditions. No other
// chapter has any of those.
spec fn holds_its_own(chapter: Chapter, report: Report) -> Bool {
  standard = chapter.argues else return every it: Paragraph {
    if chapter.clauses.has(:written(it)) { it.place is :section(_) }
  }

  chapter.title == "Findings: {standard.title}"
    and chapter.clauses.first() == Matter.generated(wording.breach(report.facts.site(), standard))
    and every it: Paragraph {
      chapter.clauses.has(:written(it))
        == (report.writing.paragraphs.has(it) and belongs_in_findings(it, standard))
    }
}

// The report has to print this for the section.
spec fn is_owed(report: Report, section: Section, matter: Matter) -> Bool {
  site = report.facts.site()
  match matter {
    :drawing | :compliance_table => section.kind == :compliance
    :generated(clause) => (section.kind == :summary and wording.request(site).has(clause))
      or (section.kind == :existing and wording.existing_breaches(site).has(clause))
    :written(it) => section.kind != :findings
      and report.writing.paragraphs.has(it)
      and it.place == :section(section.id)
      and it.is_written()
  }
}

// A section with nothing in it is left out.
fn chapters_of(report: Report, section: Section) -> List<Chapter> {
  claim every standard: Standard {
    result.count(it => it.argues == standard) == Int(
      section.kind == :findings and compliance.verdict(report.facts.site(), standard) == :variance
    )
  }

  claim every chapter in result { holds_its_own(chapter, report) }
  claim every matter: Matter {
    if is_owed(report, section, matter) { prints(result, matter) }
  }

  if section.kind == :findings {
    needed = compliance.standards_with(report.facts.site(), :variance)
    return needed.map(standard => findings(report, standard))
  }

  clauses = opening(report.facts, section) + written(report.writing.at(:section(section.id)))
  if clauses.is_empty() { [] } else { [Chapter { title: section.title, clauses }] }
}

fn opening(facts: Facts, section: Section) -> List<Matter> {
  match section.kind {
    :summary => generated(wording.request(facts.site()))
    :compliance => [:drawing, :compliance_table]
    :existing => generated(wording.existing_breaches(facts.site()))
    :revisions => generated(List.filled_by(facts.plan_sets.size, at => plan_set(facts, at)))
    :prose | :findings => []
  }
}

// A finding that isn't written still has its clause, so the gap shows.
fn findings(report: Report, standard: Standard) -> Chapter {
  claim result.argues == standard and holds_its_own(result, report)

  breach = generated([wording.breach(report.facts.site(), standard)])
  argued = report.writing.findings(standard).map(it => Matter.written(it))
  conditions = written(report.writing.at(:condition(standard)))
  Chapter {
    title: "Findings: {standard.title}",
    clauses: breach + argued + conditions,
    argues: standard,
  }
}

fn plan_set(facts: Facts, at: Int) -> Text {
  filed = facts.plan_sets[at]
  var parts: List<Text> = [
    "Plans {letter(at)}{if at == facts.in_force { ", on which this report rests" } else { "" }}",
  ]
  if not filed.note.is_blank() { parts.push(filed.note.trim().trim_suffix(".")) }
  if at > 0 {
    parts.append(revision.changes(facts.plan_sets[at - 1].plans, filed.plans))
  }

  "{parts.join(". ")}."
}

fn generated(sentences: [Text]) -> List<Matter> { sentences.map(it => Matter.generated(it)) }

fn written(paragraphs: [Paragraph]) -> List<Matter> {
  claim every it: Paragraph {
    result.has(:written(it)) == (paragraphs.has(it) and it.is_written())
  }

  paragraphs.filter(it => it.is_written()).map(it => Matter.written(it))
}
