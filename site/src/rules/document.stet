// Lays a report out as numbered chapters and clauses.
import ./code { Standard }
import ./compliance
import ./facts { Facts, letter }
import ./paragraph { Paragraph }
import ./report { Report }
import ./revision
import ./wording
import ./writing { Section }

pub type Matter = generated(Text) | written(Paragraph) | drawing | compliance_table
pub data Chapter { title: Text, clauses: List<Matter> }

// Chapters and their clauses are numbered by their positions here.
pub fn chapters(report: Report) -> List<Chapter> {
  var all = List<Chapter>()
  for section in report.writing.sections {
    if section.kind == :findings {
      needed = compliance.standards_with(report.facts.site(), :variance)
      all.append(needed.map(standard => findings(report, standard)))
    } else {
      own = written(report.writing.at(:section(section.id)))
      all.push(Chapter { title: section.title, clauses: opening(report.facts, section) + own })
    }
  }

  all.filter(chapter => not chapter.clauses.is_empty())
}

fn opening(facts: Facts, section: Section) -> List<Matter> {
  match section.kind {
    :summary => generated(wording.request(facts.site()))
    :compliance => [:drawing, :compliance_table]
    :existing => generated(wording.existing_breaches(facts.site()))
    :revisions => generated(List.filled_by(facts.plan_sets.size, at => plan_set(facts, at)))
    :prose | :findings => []
  }
}

// A finding that isn't written still has its clause, so the gap shows.
fn findings(report: Report, standard: Standard) -> Chapter {
  breach = generated([wording.breach(report.facts.site(), standard)])
  argued = report.writing.findings(standard).map(it => Matter.written(it))
  conditions = written(report.writing.at(:condition(standard)))
  Chapter { title: "Findings: {standard.title}", clauses: breach + argued + conditions }
}

fn plan_set(facts: Facts, at: Int) -> Text {
  filed = facts.plan_sets[at]
  var parts: List<Text> = [
    "Plans {letter(at)}{if at == facts.in_force { ", on which this report rests" } else { "" }}",
  ]
  if not filed.note.is_blank() { parts.push(filed.note.trim().trim_suffix(".")) }
  if at > 0 {
    parts.append(revision.changes(facts.plan_sets[at - 1].plans, filed.plans))
  }

  "{parts.join(". ")}."
}

fn generated(sentences: [Text]) -> List<Matter> { sentences.map(it => Matter.generated(it)) }

fn written(paragraphs: [Paragraph]) -> List<Matter> {
  paragraphs.filter(it => it.is_written()).map(it => Matter.written(it))
}
