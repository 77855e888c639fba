// Everything that a paragraph can cite, under names such as "rear.proposed" and "garage.height".
import json { Json }
import ./code { Measure, Standard }
import ./compliance
import ./envelope { Site, measure }
import ./plans { Structure, covered_area }
import ./tabulation
import ./units

part proofs/figures

// `exact` has the numbers behind a rounded text or a count, so that a change which doesn't show is
// still noticed.
pub data Value is Json { text: Text, exact: List<Int> = [] }

// `owner` is the structure that a figure such as "garage.height" measures.
pub data Figure { key name: Text, label: Text, value: Value, owner: Structure? = none }
pub type Figures = Map<Text, Figure>

// Each standard has these figures, as in "rear.sought".
pub type Aspect =
  | limit
  | existing
  | proposed
  | sought
  | relief
  | existing_breach
  | new_area
  | new_work

// Coverage belongs to the whole lot, so no structure is singled out for it.
pub spec fn Aspect.applies_to(self, standard: Standard) -> Bool {
  self != :new_work or standard != :coverage
}

pub spec fn Aspect.name_for(self, standard: Standard) -> Text {
  opaque

  standard.figure_name(@name)
}

// Returns the words that have to take the place of a reference.
pub spec fn Aspect.words(self, site: Site, standard: Standard) -> Text {
  opaque

  match self {
    :limit => standard.show(site.district.limit(standard))
    :existing => standard.show(compliance.existing(site, standard))
    :proposed => standard.show(compliance.proposed(site, standard))
    :sought => standard.show(compliance.sought(site, standard))
    :relief => standard.show(compliance.relief(site, standard))
    :existing_breach => standard.show(tabulation.existing_breach(site, standard))
    :new_area => units.built_area(compliance.new_area(site, standard))
    :new_work => compliance.offenders(site, standard).size.with_noun("structure")
  }
}

pub fn of(site: Site) -> Figures {
  claim every name, figure in result { figure.name == name }

  // This holds whatever the structures are called.
  claim every standard: Standard {
    every aspect: Aspect {
      if not site.is_held_to(standard) {
        not result.has(aspect.name_for(standard))
      } else if aspect.applies_to(standard) {
        result.get(aspect.name_for(standard))?.value.text == aspect.words(site, standard)
      }
    }
  }

  // The lot's areas are each rounded against the applicant. The editor gives no structure this
  // handle.
  claim if every it in site.plans.structures { it.handle != "lot" } {
    result.get("lot.area")?.value.text == units.land_area(site.plans.lot.area())
      and result.get("lot.covered")?.value.text
        == units.built_area(covered_area(site.standing_once_built(:coverage)))
  }

  all = site.standards().flat_map(standard => of_standard(site, standard))
    + of_lot(site)
    + site.plans.structures.flat_map(structure => of_structure(site, structure))

  spec of_standards = site.standards().flat_map(standard => of_standard(site, standard))
  spec of_structures = site.plans.structures.flat_map(structure => of_structure(site, structure))
  proof standards_have_their_figures(site)
  proof structures_keep_to_their_names(site)
  proof none_is_shadowed(site, of_standards, of_lot(site), of_structures)
  prove all == of_standards + of_lot(site) + of_structures
  proof lot_areas_are_found(site, all)
  proof standards_are_found(site, all)

  Map.of(all, figure => (figure.name, figure))
}

pub fn reading_as(text: Str, among: Figures) -> List<Figure> {
  claim every _, figure in among { result.has(figure) == (figure.value.text == text) }

  among.values().filter(figure => figure.value.text == text)
}

// No structure may take one of these as its handle.
pub fn is_reserved(word: Str) -> Bool {
  word is "lot" | "district" | "report" or Measure.from_name(word) is not none
}

fn Figure.new(name: Str, label: Str, text: Str, exact: List<Int> = []) -> Figure {
  Figure { name, label, value: Value { text, exact } }
}

// Paragraphs that were saved before inches hold areas in squares of a hundredth of a foot, and any
// other count would flag them. What inches leave over follows, if there is any.
fn exact_areas(areas: [Int]) -> List<Int> {
  square = units.hundredth * units.hundredth
  (whole, over) = (areas.map(it => it / square), areas.map(it => it % square))
  if over.all(it => it == 0) { whole } else { whole + over }
}

fn built_area(name: Str, label: Str, area: Int) -> Figure {
  Figure(name, label, units.built_area(area), exact: exact_areas([area]))
}

fn of_lot(site: Site) -> List<Figure> {
  claim every it in result { not is_of_a_standard(it.name) }
  claim gives_lot_areas(result, site)

  lot = site.plans.lot
  [
    Figure("lot.width", "Lot width", units.feet(lot.width)),
    Figure("lot.depth", "Lot depth", units.feet(lot.depth)),
    Figure("lot.area", "Lot area", units.land_area(lot.area()), exact: exact_areas([lot.area()])),
    built_area(
      "lot.covered_now",
      "Ground covered now",
      covered_area(site.standing_today(:coverage)),
    ),
    built_area(
      "lot.covered",
      "Ground covered, proposed",
      covered_area(site.standing_once_built(:coverage)),
    ),
    Figure("district.name", "District", site.district.name),
    Figure(
      "report.variances",
      "Variances needed",
      code.name_all(compliance.standards_with(site, :variance)),
    ),
  ]
}

fn of_standard(site: Site, standard: Standard) -> List<Figure> {
  require site.is_held_to(standard)
  claim every at, aspect in Aspect.all {
    if aspect.applies_to(standard) {
      at < result.size and result[at].name == aspect.name_for(standard)
    }
  }

  claim every it in result { is_right(site, it) and not is_a_lot_area(it.name) }

  before = unrounded(site, site.standing_today(standard), standard)
  after = unrounded(site, site.standing_once_built(standard), standard)
  sought = compliance.sought(site, standard)
  asked = if sought is none { List<Int>() } else { after }
  old_breach = tabulation.existing_breach(site, standard)
  rows: List<(Str, Int?, List<Int>)> = [
    ("limit", site.district.limit(standard), []),
    ("existing", compliance.existing(site, standard), before),
    ("proposed", compliance.proposed(site, standard), after),
    ("sought", sought, asked),
    ("relief", compliance.relief(site, standard), asked),
    ("existing_breach", old_breach, if old_breach is none { [] } else { after }),
  ]
  figures = rows.map(((aspect, amount, exact)) => {
    label = "{standard.title}, {aspect.replace("_", " ")}"
    Figure(standard.figure_name(aspect), label, standard.show(amount), exact)
  })

  if standard == :coverage { return figures + [new_area(site, standard)] }
  figures + [new_area(site, standard), new_work(site, standard)]
}

// Coverage is the only standard whose text can be the same for two figures.
fn unrounded(site: Site, structures: [Structure], standard: Standard) -> List<Int> {
  if standard != :coverage { return [] }
  exact_areas([covered_area(structures), site.plans.lot.area()])
}

fn new_area(site: Site, standard: Standard) -> Figure {
  name = standard.figure_name("new_area")
  built_area(name, "{standard.title}, new area", compliance.new_area(site, standard))
}

// Counts the structures that need the variance. Their handles stand behind the count, so that it's
// a change if one takes another's place.
fn new_work(site: Site, standard: Standard) -> Figure {
  offenders = compliance.offenders(site, standard)
  handles = offenders.map(it => it.handle).sorted().join(" ")
  Figure(
    standard.figure_name("new_work"),
    "{standard.title}, new work",
    offenders.size.with_noun("structure"),
    exact: handles.bytes.map(it => Int(it)),
  )
}

fn of_structure(site: Site, structure: Structure) -> List<Figure> {
  claim every it in result { not is_of_a_standard(it.name) }
  claim every it in result {
    if is_a_lot_area(it.name) { structure.handle == "lot" }
  }

  (handle, name) = (structure.handle, structure.name)
  var figures: List<Figure> = [
    Figure("{handle}.width", "{name}, width", units.feet(structure.width)),
    Figure("{handle}.depth", "{name}, depth", units.feet(structure.depth)),
    Figure("{handle}.height", "{name}, height", units.feet(structure.height)),
    built_area("{handle}.area", "{name}, footprint", structure.footprint().area()),
  ]
  for side in structure.kind.setbacks() {
    distance = side.show(measure(structure, side, site.plans.lot))
    line = side.measure.name
    figures.push(Figure("{handle}.{line}", "{name}, to {line} line", distance))
  }

  figures.map(it => Figure { ..it, owner: structure })
}
