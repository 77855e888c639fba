// Compares a report, through any run of edits and revisions, with a plain record of which plans
// each paragraph was read against.
import ./fixtures { facts_with, house, wing }
import ./plans { Structure }
import ./readiness
import ./report { Details }
import ./soundness
import ./units { ft }
import ./writing { Writing, existing_breaches }

// Only the short wing keeps out of the rear yard.
table Wing | depth: Int {
  short    | ft(13)
  middling | ft(16)
  long     | ft(18)
}

type Edit =
  | revise(Wing)
  | write(u8)
  | reread(u8)
  | remove(u8)
  | argue
  | add_paragraph
  | add_condition
  | add_section
  | remove_section(u8)
  | imitate_findings(u8)

fn facts_of(size: Wing) -> Facts { facts_with([house, Structure { ..wing, depth: size.depth }]) }

test "findings, flags and finality agree with a plain record" (edits: List<Edit>) {
  set_time_limit(120s)
  var size = Wing.long, writing = Writing(), read_against = Map<Int, List<Wing>>()
  needed = writing.findings(:rear).map(it => it.id)
  for step in edits {
    site = facts_of(size).site()
    ids = needed + writing.paragraphs.filter(it => it.place is not :finding(_, _)).map(it => it.id)
    sections = writing.sections.map(it => it.id)
    var typed_in = List<Int>()
    match step {
      :revise(other) => size = other
      :write(n) => typed_in = [ids[n % ids.size]]
      :argue => typed_in = needed
      :reread(n) => {
        id = ids[n % ids.size]
        writing.reread(id, site)
        if read_against.has(id) { read_against[id] = [size] }
      }
      :remove(n) => writing.remove(ids[n % ids.size])
      :add_paragraph => _ = writing.add(existing_breaches)
      :add_condition => _ = writing.add(:condition(:rear))
      :add_section => _ = writing.add_section()
      :remove_section(n) => writing.remove_section(sections[n % sections.size])
      :imitate_findings(n) =>
        writing.rename_section(sections[n % sections.size], "Findings: Rear setback")
    }

    for id in typed_in {
      writing.write(id, "It is @wing.depth deep.", site)
      read_against.get_or_insert(id, []).push(size)
    }

    read_against.retain((id, _) => writing.paragraphs.any(it => it.id == id))
    var report = Report(Details {}, facts_of(size), writing)
    report.mark_final()
    expect soundness.is_sound(report.facts, writing)

    is_breached = size != :short
    in_report =
      writing.paragraphs.filter(it => is_breached or it.place is :section(_)).map(it => it.id)
    expect printed_ids(report) == in_report.filter(id => read_against.has(id) or needed.has(id))
    expect chapters(report).filter_map(it => it.argues)
      == (if is_breached { [Standard.rear] } else { [] })

    flags = in_report.filter(id => read_against.get(id)?.any(it => it != size) else false)
    expect readiness.flagged(report.facts.site(), writing).map(it => it.id) == flags
    is_argued = not is_breached or needed.all(id => read_against.has(id))
    expect report.is_final == (is_argued and flags.is_empty())
  }
}

fn printed_ids(report: Report) -> List<Int> {
  clauses = chapters(report).flat_map(it => it.clauses)
  clauses
    .filter_map(it => if it is :written(paragraph) { some(paragraph.id) } else { none })
    .sorted()
}
