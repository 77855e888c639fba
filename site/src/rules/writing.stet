// The planner's words. There's a blank finding for every standard from the start, and the verdicts
// alone decide which are in the report. So setting findings aside moves and deletes nothing.
import json { Json }
import ./basis
import ./code { Criterion, Standard }
import ./envelope { Site }
import ./figures
import ./old_forms { WritingBeforeKinds }
import ./paragraph { Paragraph, Place }

// Any kind but `prose` opens with matter that's generated from the measurements.
pub type SectionKind = prose | summary | compliance | existing | findings | revisions

pub data Section is Json { key id: Int, title: Text, kind: SectionKind }
pub data Writing { sections: List<Section>, paragraphs: List<Paragraph> }

pub Writing is Json {
  version = 2
  fn upgrade(take old: WritingBeforeKinds) -> Writing { old.upgraded() }
}

const usual_sections: List<(Text, SectionKind)> = [
  ("Request", :summary),
  ("Site and compliance", :compliance),
  ("Analysis", :prose),
  ("Existing breaches", :existing),
  ("Findings", :findings),
  ("Recommendation", :prose),
  ("Record of revisions", :revisions),
]

pub const analysis = Place.section(3)
pub const existing_breaches = Place.section(4)
pub const recommendation = Place.section(6)

pub fn Writing.new() -> Writing {
  var writing = Writing { sections: [], paragraphs: [] }
  for at, (title, kind) in usual_sections {
    writing.sections.push(Section { id: at + 1, title, kind })
  }

  for standard in Standard.all {
    for criterion in Criterion.all { _ = writing.add(:finding(standard, criterion)) }
  }

  writing
}

pub fn Writing.at(self, place: Place) -> List<Paragraph> {
  @paragraphs.filter(it => it.place == place)
}

pub fn Writing.findings(self, standard: Standard) -> List<Paragraph> {
  claim every it: Paragraph {
    result.has(it) == (@paragraphs.has(it) and it.place is :finding(own, _) and own == standard)
  }

  Criterion.all.flat_map(criterion => @at(:finding(standard, criterion)))
}

// Returns the findings and conditions that have been written for a standard.
pub fn Writing.about(self, standard: Standard) -> List<Paragraph> {
  @paragraphs.filter(it => it.place.standard() == standard and it.is_written())
}

// Gives a name such as "Analysis, paragraph 2".
pub fn Writing.label(self, paragraph: Paragraph) -> Text {
  number = (@at(paragraph.place).find_where(it => it.id == paragraph.id) else 0) + 1
  match paragraph.place {
    :section(id) => "{@sections.first_where(it => it.id == id)?.title else ""}, paragraph {number}"
    :finding(standard, criterion) => "{standard.title}, {criterion.title.lower_ascii()}"
    :condition(standard) => "{standard.title}, condition {number}"
  }
}

// Returns the new paragraph's id.
pub fn Writing.add(edit self, place: Place) -> Int {
  claim every it in old @paragraphs { it.id != result }
  claim @paragraphs == old @paragraphs + [Paragraph { id: result, place }]
  claim identical(@sections, old @sections)

  id = (@paragraphs.map(it => it.id).max() else 0) + 1
  @paragraphs.push(Paragraph { id, place })
  id
}

// Nothing differs but the paragraph at `edited`. A flag depends only on its own paragraph and the
// figures, so no other flag differs either.
spec fn Writing.differs_only_at(self, before: Writing, edited: Int?) -> Bool {
  identical(@sections, before.sections)
    and @paragraphs.size == before.paragraphs.size
    and every at, it in before.paragraphs { at == edited or identical(@paragraphs[at], it) }
}

pub fn Writing.write(edit self, id: Int, text: Str, site: Site) {
  spec edited = (old @paragraphs).find_where(it => it.id == id)
  claim @differs_only_at(old self, edited)
  claim if edited is some(at) {
    (before, after) = ((old @paragraphs)[at], @paragraphs[at])
    identical(after, Paragraph {
      ..before,
      text,
      readings: after.readings,
      snapshots: after.snapshots,
    })
      and after.is_stale(figures.of(site)) == before.is_stale(figures.of(site))
      and after.watches(basis.of(site, after.place), figures.of(site))
  }

  if edit @paragraphs.first_where(it => it.id == id) is some(paragraph) {
    paragraph.write(text, basis.of(site, paragraph.place), figures.of(site))
  }
}

pub fn Writing.reread(edit self, id: Int, site: Site) {
  spec edited = (old @paragraphs).find_where(it => it.id == id)
  claim @differs_only_at(old self, edited)
  claim if edited is some(at) {
    (before, after) = ((old @paragraphs)[at], @paragraphs[at])
    identical(after, Paragraph { ..before, readings: after.readings, snapshots: after.snapshots })
      and not after.is_stale(figures.of(site))
      and after.watches(basis.of(site, after.place), figures.of(site))
  }

  if edit @paragraphs.first_where(it => it.id == id) is some(paragraph) {
    paragraph.reread(basis.of(site, paragraph.place), figures.of(site))
  }
}

pub spec fn Writing.only_watches_more(self, before: Writing, site: Site) -> Bool {
  identical(@sections, before.sections)
    and @paragraphs.size == before.paragraphs.size
    and every at, it in before.paragraphs {
      @paragraphs[at].only_watches_more(it, figures.of(site))
    }
}

// Each written finding or condition holds all of its breach's figures, unless it's flagged already.
pub spec fn Writing.watches_breaches(self, site: Site) -> Bool {
  now = figures.of(site)
  every it in @paragraphs {
    if it.is_written() and not it.is_stale(now) {
      every name in basis.of(site, it.place) { it.relies_on(name, now) }
    }
  }
}

// Has each paragraph watch all that it would if it were written today, whichever of the forms in
// old_forms.stet it was saved in.
pub fn Writing.catch_up(edit self, site: Site) {
  claim @only_watches_more(old self, site) and @watches_breaches(site)
  claim every it in @paragraphs {
    it.is_stale(figures.of(site)) or it.watches_typed(figures.of(site))
  }

  now = figures.of(site)
  for edit paragraph in @paragraphs { paragraph.catch_up(basis.of(site, paragraph.place), now) }
}

// A finding can be emptied, but it always has its place.
pub fn Writing.remove(edit self, id: Int) {
  claim every it: Paragraph {
    @paragraphs.has(it)
      == ((old @paragraphs).has(it) and (it.id != id or it.place is :finding(_, _)))
  }

  claim identical(@sections, old @sections)

  @paragraphs.retain(it => it.id != id or it.place is :finding(_, _))
}

// The section goes just before the findings. Returns its id.
pub fn Writing.add_section(edit self) -> Int {
  claim every it in old @sections { it.id != result and @sections.has(it) }
  claim (old @paragraphs).is_prefix_of(@paragraphs)

  id = (@sections.map(it => it.id).max() else 0) + 1
  position = @sections.find_where(it => it.kind == :findings) else @sections.size
  @sections.insert(position, Section { id, title: "New section", kind: :prose })
  _ = @add(:section(id))
  id
}

pub fn Writing.rename_section(edit self, id: Int, title: Str) {
  claim identical(@paragraphs, old @paragraphs)

  for edit section in @sections {
    if section.id == id { section.title = title }
  }
}

// The generated sections stay, so a report can't leave out its table or a breach.
pub fn Writing.remove_section(edit self, id: Int) {
  claim every it in old @paragraphs { it.place == :section(id) or @paragraphs.has(it) }
  claim if (old @sections).all_distinct(it => it.id) {
    every it in old @sections { @sections.has(it) == (it.id != id or it.kind != :prose) }
  }

  if not @sections.any(it => it.id == id and it.kind == :prose) { return }
  @sections.retain(it => it.id != id)
  @paragraphs.retain(it => it.place != :section(id))
}
