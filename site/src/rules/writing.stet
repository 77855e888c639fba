// The planner's words. There's a blank finding for every standard from the start, and the verdicts
// alone decide which are in the report. So setting findings aside moves and deletes nothing.
import json { Json }
import ./code { Criterion, Standard }
import ./compliance
import ./envelope { Site }
import ./figures { Aspect }
import ./old_forms { WritingBeforeKinds }
import ./paragraph { Paragraph, Place }

// Any kind but `prose` opens with matter that's generated from the measurements.
pub type SectionKind = prose | summary | compliance | existing | findings | revisions

pub data Section is Json { key id: Int, title: Text, kind: SectionKind }
pub data Writing { sections: List<Section>, paragraphs: List<Paragraph> }

pub Writing is Json {
  version = 2
  fn upgrade(take old: WritingBeforeKinds) -> Writing { old.upgraded() }
}

const usual_sections: List<(Text, SectionKind)> = [
  ("Request", :summary),
  ("Site and compliance", :compliance),
  ("Analysis", :prose),
  ("Existing breaches", :existing),
  ("Findings", :findings),
  ("Recommendation", :prose),
  ("Record of revisions", :revisions),
]

pub const analysis = Place.section(3)
pub const existing_breaches = Place.section(4)
pub const recommendation = Place.section(6)

pub fn Writing.new() -> Writing {
  var writing = Writing { sections: [], paragraphs: [] }
  for at, (title, kind) in usual_sections {
    writing.sections.push(Section { id: at + 1, title, kind })
  }

  for standard in Standard.all {
    for criterion in Criterion.all { _ = writing.add(:finding(standard, criterion)) }
  }

  writing
}

pub fn Writing.at(self, place: Place) -> List<Paragraph> {
  @paragraphs.filter(it => it.place == place)
}

pub fn Writing.findings(self, standard: Standard) -> List<Paragraph> {
  claim every it: Paragraph {
    result.has(it) == (@paragraphs.has(it) and it.place is :finding(own, _) and own == standard)
  }

  Criterion.all.flat_map(criterion => @at(:finding(standard, criterion)))
}

// Returns the findings and conditions that have been written for a standard.
pub fn Writing.about(self, standard: Standard) -> List<Paragraph> {
  @paragraphs.filter(it => it.place.standard() == standard and it.is_written())
}

// Gives a name such as "Analysis, paragraph 2".
pub fn Writing.label(self, paragraph: Paragraph) -> Text {
  number = (@at(paragraph.place).find_where(it => it.id == paragraph.id) else 0) + 1
  match paragraph.place {
    :section(id) => "{@sections.first_where(it => it.id == id)?.title else ""}, paragraph {number}"
    :finding(standard, criterion) => "{standard.title}, {criterion.title.lower_ascii()}"
    :condition(standard) => "{standard.title}, condition {number}"
  }
}

// Returns the new paragraph's id.
pub fn Writing.add(edit self, place: Place) -> Int {
  claim every it in old @paragraphs { it.id != result }
  claim @paragraphs == old @paragraphs + [Paragraph { id: result, place }]
  claim identical(@sections, old @sections)

  id = (@paragraphs.map(it => it.id).max() else 0) + 1
  @paragraphs.push(Paragraph { id, place })
  id
}

// Nothing differs but the paragraph at `edited`. A flag depends only on its own paragraph and the
// figures, so no other flag differs either.
spec fn Writing.differs_only_at(self, before: Writing, edited: Int?) -> Bool {
  identical(@sections, before.sections)
    and @paragraphs.size == before.paragraphs.size
    and every at, it in before.paragraphs { at == edited or identical(@paragraphs[at], it) }
}

pub fn Writing.write(edit self, id: Int, text: Str, site: Site) {
  spec edited = (old @paragraphs).find_where(it => it.id == id)
  claim @differs_only_at(old self, edited)
  claim if edited is some(at) {
    (before, after) = ((old @paragraphs)[at], @paragraphs[at])
    identical(after, Paragraph {
      ..before,
      text,
      readings: after.readings,
      snapshots: after.snapshots,
    })
      and after.is_stale(figures.of(site)) == before.is_stale(figures.of(site))
      and after.watches(basis(site, after.place), figures.of(site))
  }

  if edit @paragraphs.first_where(it => it.id == id) is some(paragraph) {
    paragraph.write(text, basis(site, paragraph.place), figures.of(site))
  }
}

pub fn Writing.reread(edit self, id: Int, site: Site) {
  spec edited = (old @paragraphs).find_where(it => it.id == id)
  claim @differs_only_at(old self, edited)
  claim if edited is some(at) {
    (before, after) = ((old @paragraphs)[at], @paragraphs[at])
    identical(after, Paragraph { ..before, readings: after.readings, snapshots: after.snapshots })
      and not after.is_stale(figures.of(site))
      and after.watches(basis(site, after.place), figures.of(site))
  }

  if edit @paragraphs.first_where(it => it.id == id) is some(paragraph) {
    paragraph.reread(basis(site, paragraph.place), figures.of(site))
  }
}

pub spec fn Writing.only_watches_more(self, before: Writing, site: Site) -> Bool {
  identical(@sections, before.sections)
    and @paragraphs.size == before.paragraphs.size
    and every at, it in before.paragraphs {
      @paragraphs[at].only_watches_more(it, figures.of(site))
    }
}

// Has each paragraph watch all that it would if it were written today, whichever of the forms in
// old_forms.stet it was saved in.
pub fn Writing.catch_up(edit self, site: Site) {
  claim @only_watches_more(old self, site) and @watches_breaches(site)
  claim every it in @paragraphs {
    it.is_stale(figures.of(site)) or it.watches_typed(figures.of(site))
  }

  now = figures.of(site)
  for edit paragraph in @paragraphs { paragraph.catch_up(basis(site, paragraph.place), now) }
}

// A finding can be emptied, but it always has its place.
pub fn Writing.remove(edit self, id: Int) {
  claim every it: Paragraph {
    @paragraphs.has(it)
      == ((old @paragraphs).has(it) and (it.id != id or it.place is :finding(_, _)))
  }

  claim identical(@sections, old @sections)

  @paragraphs.retain(it => it.id != id or it.place is :finding(_, _))
}

// The section goes just before the findings. Returns its id.
pub fn Writing.add_section(edit self) -> Int {
  claim every it in old @sections { it.id != result and @sections.has(it) }
  claim (old @paragraphs).is_prefix_of(@paragraphs)

  id = (@sections.map(it => it.id).max() else 0) + 1
  position = @sections.find_where(it => it.kind == :findings) else @sections.size
  @sections.insert(position, Section { id, title: "New section", kind: :prose })
  _ = @add(:section(id))
  id
}

pub fn Writing.rename_section(edit self, id: Int, title: Str) {
  claim identical(@paragraphs, old @paragraphs)

  for edit section in @sections {
    if section.id == id and not title.is_blank() { section.title = title.trim() }
  }
}

// The generated sections stay, so a report can't leave out its table or a breach.
pub fn Writing.remove_section(edit self, id: Int) {
  claim every it in old @paragraphs { it.place == :section(id) or @paragraphs.has(it) }
  claim if (old @sections).all_distinct(it => it.id) {
    every it in old @sections { @sections.has(it) == (it.id != id or it.kind != :prose) }
  }

  if not @sections.any(it => it.id == id and it.kind == :prose) { return }
  @sections.retain(it => it.id != id)
  @paragraphs.retain(it => it.place != :section(id))
}

// A finding argues for one particular breach, so it rests on that breach's measurements even if it
// cites none. The same goes for a condition.
fn basis(site: Site, place: Place) -> List<Text> {
  claim result.is_empty() == (place is :section(_))

  // The relief follows from the limit and the figure sought, and an existing breach is no part of
  // the variance.
  claim if place.standard() is some(own) {
    every aspect: Aspect {
      if aspect != :relief and aspect != :existing_breach and aspect.applies_to(own) {
        result.has(aspect.name_for(own))
      }
    }
  }

  claim if place.standard() is some(own) {
    every it in compliance.offenders(site, own) { has_place_and_size(result, it.handle) }
  }

  standard = place.standard() else return []
  var names =
    ["limit", "existing", "proposed", "sought", "new_area"].map(it => standard.figure_name(it))
  if standard != :coverage { names.push(standard.figure_name("new_work")) }
  for offender in compliance.offenders(site, standard) {
    names.append(["left", "front", "width", "depth", "height"].map(it => "{offender.handle}.{it}"))
  }

  names
}

// Each written finding or condition holds all of its breach's figures, unless it's flagged already.
pub spec fn Writing.watches_breaches(self, site: Site) -> Bool {
  now = figures.of(site)
  every it in @paragraphs {
    if it.is_written() and not it.is_stale(now) {
      every name in basis(site, it.place) { it.relies_on(name, now) }
    }
  }
}

spec fn has_place_and_size(names: [Text], handle: Str) -> Bool {
  names.has("{handle}.left")
    and names.has("{handle}.front")
    and names.has("{handle}.width")
    and names.has("{handle}.depth")
    and names.has("{handle}.height")
}

// The board is never asked for one variance on findings that were argued for another. `write` and
// `reread` each leave their paragraph watching its basis.
pub proof fn unflagged_findings_argue_the_same_variance(
  paragraph: Paragraph,
  standard: Standard,
  before: Site,
  after: Site,
) {
  require paragraph.place.standard() == standard and paragraph.is_written()
  require paragraph.watches(basis(before, paragraph.place), figures.of(before))
  require not paragraph.is_flagged(figures.of(after))
  claim after.is_held_to(standard) == before.is_held_to(standard)
  claim if before.is_held_to(standard) {
    after.district.limit(standard) == before.district.limit(standard)
  }

  claim compliance.sought(after, standard) == compliance.sought(before, standard)
  claim compliance.relief(after, standard) == compliance.relief(before, standard)

  prove every aspect: Aspect {
    if aspect is :limit | :sought {
      figures.of(after).get(aspect.name_for(standard))?.value
        == figures.of(before).get(aspect.name_for(standard))?.value
    }
  } by {
    name = aspect.name_for(standard)
    prove paragraph.relies_on(name, figures.of(before))
  }

  prove figures.of(after).has(Aspect.limit.name_for(standard)) == after.is_held_to(standard)
  prove figures.of(before).has(Aspect.limit.name_for(standard)) == before.is_held_to(standard)
  prove after.is_held_to(standard) == before.is_held_to(standard)

  if before.is_held_to(standard) {
    prove Aspect.limit.words(after, standard) == Aspect.limit.words(before, standard)
    prove Aspect.sought.words(after, standard) == Aspect.sought.words(before, standard)
    (limit, sought) = (Aspect.limit.words(after, standard), Aspect.sought.words(after, standard))
    prove standard.reads_as(limit, after.district.limit(standard))
    prove standard.reads_as(limit, before.district.limit(standard))
    prove standard.reads_as(sought, compliance.sought(after, standard))
    prove standard.reads_as(sought, compliance.sought(before, standard))
    prove after.district.limit(standard) == before.district.limit(standard)
    prove compliance.sought(after, standard) == compliance.sought(before, standard)
  } else {
    compliance.a_standard_without_rows_complies(before, standard)
    compliance.a_standard_without_rows_complies(after, standard)
  }
}

// No id is shared, no paragraph is without its section, and nothing that can't be removed is gone.
pub fn Writing.is_sound(self) -> Bool {
  // `document.chapters` prints only the paragraphs that are in such a section.
  claim if result {
    every it in @paragraphs {
      if it.place is :section(id) {
        any section in @sections { section.id == id and section.kind != :findings }
      }
    }
  }

  // There's room for the next id.
  claim if result {
    (every it in @paragraphs { it.id < Int.max_value() })
      and every it in @sections { it.id < Int.max_value() }
  }

  with_prose = @sections.filter(it => it.kind != :findings).map(it => it.id)
  blank = Writing()
  are_sound_ids(@sections.map(it => it.id))
    and are_sound_ids(@paragraphs.map(it => it.id))
    and @paragraphs.all(it => if it.place is :section(id) { with_prose.has(id) } else { true })
    and blank.paragraphs.all(finding => @at(finding.place).size == 1)
    and blank.sections.all(
      usual => usual.kind == :prose or @sections.count(it => it.kind == usual.kind) == 1
    )
}

fn are_sound_ids(ids: [Int]) -> Bool {
  Set.of(ids).size == ids.size and ids.all(id => Size.of(id) is not none)
}
