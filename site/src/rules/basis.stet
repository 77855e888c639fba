// What a finding rests on. It argues for one particular breach, so it relies on that breach's
// measurements even if it cites none. The same goes for a condition.
import ./code { Standard }
import ./compliance
import ./envelope { Site }
import ./figures { Aspect }
import ./paragraph { Paragraph, Place }

part proofs/basis

// Returns the names of the figures that a paragraph in this place rests on.
pub fn of(site: Site, place: Place) -> List<Text> {
  claim result.is_empty() == (place is :section(_))

  // The relief follows from the limit and the figure sought, and an existing breach is no part of
  // the variance.
  claim if place.standard() is some(own) {
    every aspect: Aspect {
      if aspect != :relief and aspect != :existing_breach and aspect.applies_to(own) {
        result.has(aspect.name_for(own))
      }
    }
  }

  claim if place.standard() is some(own) {
    every it in compliance.offenders(site, own) { has_place_and_size(result, it.handle) }
  }

  standard = place.standard() else return []
  var names =
    ["limit", "existing", "proposed", "sought", "new_area"].map(it => standard.figure_name(it))
  if standard != :coverage { names.push(standard.figure_name("new_work")) }
  for offender in compliance.offenders(site, standard) {
    names.append(["left", "front", "width", "depth", "height"].map(it => "{offender.handle}.{it}"))
  }

  names
}

spec fn has_place_and_size(names: [Text], handle: Str) -> Bool {
  names.has("{handle}.left")
    and names.has("{handle}.front")
    and names.has("{handle}.width")
    and names.has("{handle}.depth")
    and names.has("{handle}.height")
}
