// Shows that the basis is enough to flag any change in a variance.
part of basis

// The board is never asked for one variance on findings that were argued for another.
// `Writing.write` and `Writing.reread` each leave their paragraph watching its basis.
pub proof fn unflagged_findings_argue_the_same_variance(
  paragraph: Paragraph,
  standard: Standard,
  before: Site,
  after: Site,
) {
  require paragraph.place.standard() == standard and paragraph.is_written()
  require paragraph.watches(of(before, paragraph.place), figures.of(before))
  require not paragraph.is_flagged(figures.of(after))
  claim after.is_held_to(standard) == before.is_held_to(standard)
  claim if before.is_held_to(standard) {
    after.district.limit(standard) == before.district.limit(standard)
  }

  claim compliance.sought(after, standard) == compliance.sought(before, standard)
  claim compliance.relief(after, standard) == compliance.relief(before, standard)

  prove every aspect: Aspect {
    if aspect is :limit | :sought {
      figures.of(after).get(aspect.name_for(standard))?.value
        == figures.of(before).get(aspect.name_for(standard))?.value
    }
  } by {
    name = aspect.name_for(standard)
    prove paragraph.relies_on(name, figures.of(before))
  }

  prove figures.of(after).has(Aspect.limit.name_for(standard)) == after.is_held_to(standard)
  prove figures.of(before).has(Aspect.limit.name_for(standard)) == before.is_held_to(standard)
  prove after.is_held_to(standard) == before.is_held_to(standard)

  if before.is_held_to(standard) {
    prove Aspect.limit.words(after, standard) == Aspect.limit.words(before, standard)
    prove Aspect.sought.words(after, standard) == Aspect.sought.words(before, standard)
    (limit, sought) = (Aspect.limit.words(after, standard), Aspect.sought.words(after, standard))
    prove standard.reads_as(limit, after.district.limit(standard))
    prove standard.reads_as(limit, before.district.limit(standard))
    prove standard.reads_as(sought, compliance.sought(after, standard))
    prove standard.reads_as(sought, compliance.sought(before, standard))
    prove after.district.limit(standard) == before.district.limit(standard)
    prove compliance.sought(after, standard) == compliance.sought(before, standard)
  } else {
    compliance.a_standard_without_rows_complies(before, standard)
    compliance.a_standard_without_rows_complies(after, standard)
  }
}
