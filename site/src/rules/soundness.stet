// What every case that the editor writes keeps to, and what the claims about reports take for
// granted. A file or the browser's copy may be damaged, so it's checked for this as it's read.
import ./facts { Facts }
import ./figures
import ./writing { Writing }

pub fn is_sound(facts: Facts, writing: Writing) -> Bool {
  has_sound_handles(facts) and is_sound_writing(writing)
}

// No handle is shared or reserved, so a reference can mean only one figure.
fn has_sound_handles(facts: Facts) -> Bool {
  facts.plan_sets.all(filed => {
    handles = filed.plans.structures.map(it => it.handle)
    Set.of(handles).size == handles.size and not handles.any(it => figures.is_reserved(it))
  })
}

// No id is shared, no paragraph is without its section, and nothing that can't be removed is gone.
fn is_sound_writing(writing: Writing) -> Bool {
  // `document.chapters` prints only the paragraphs that are in such a section.
  claim if result {
    every it in writing.paragraphs {
      if it.place is :section(id) {
        any section in writing.sections { section.id == id and section.kind != :findings }
      }
    }
  }

  // There's room for the next id.
  claim if result {
    (every it in writing.paragraphs { it.id < Int.max_value() })
      and every it in writing.sections { it.id < Int.max_value() }
  }

  with_prose = writing.sections.filter(it => it.kind != :findings).map(it => it.id)
  placed_in =
    writing.paragraphs.filter_map(it => if it.place is :section(id) { some(id) } else { none })
  blank = Writing()
  are_sound_ids(writing.sections.map(it => it.id))
    and are_sound_ids(writing.paragraphs.map(it => it.id))
    and placed_in.all(id => with_prose.has(id))
    and blank.paragraphs.all(finding => writing.at(finding.place).size == 1)
    and blank.sections.all(
      usual => usual.kind == :prose or writing.sections.count(it => it.kind == usual.kind) == 1
    )
}

fn are_sound_ids(ids: [Int]) -> Bool {
  Set.of(ids).size == ids.size and ids.all(id => Size.of(id) is not none)
}
