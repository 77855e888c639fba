// Everything that a paragraph can cite, under names such as "rear.proposed" and "garage.height".
import json { Json }
import ./code { Standard }
import ./compliance
import ./envelope { Site, measure }
import ./plans { Structure, covered_area }
import ./units

// `exact` has the numbers behind a rounded text, so that a change too small to show still counts.
pub data Value is Json { text: Text, exact: List<Int> = [] }
pub data Figure { key name: Text, label: Text, value: Value }
pub type Figures = Map<Text, Figure>

pub fn of(site: Site) -> Figures {
  all = Standard.all.flat_map(standard => of_standard(site, standard))
    + of_lot(site)
    + site.plans.structures.flat_map(structure => of_structure(site, structure))
  Map.of(all, figure => (figure.name, figure))
}

pub fn reading_as(text: Str, among: Figures) -> List<Figure> {
  among.values().filter(figure => figure.value.text == text)
}

// No structure may take one of these as its handle.
pub fn is_reserved(word: Str) -> Bool {
  word is "lot" | "district" | "report" or Standard.from_name(word) is not none
}

fn Figure.new(name: Str, label: Str, text: Str, exact: List<Int> = []) -> Figure {
  Figure { name, label, value: Value { text, exact } }
}

fn built_area(name: Str, label: Str, area: Int) -> Figure {
  Figure(name, label, units.built_area(area), exact: [area])
}

fn of_lot(site: Site) -> List<Figure> {
  lot = site.plans.lot
  [
    Figure("lot.width", "Lot width", units.feet(lot.width)),
    Figure("lot.depth", "Lot depth", units.feet(lot.depth)),
    Figure("lot.area", "Lot area", units.land_area(lot.area()), exact: [lot.area()]),
    built_area("lot.covered_now", "Ground covered now", covered_area(site.plans.existing())),
    built_area("lot.covered", "Ground covered, proposed", covered_area(site.plans.proposed())),
    Figure("district.name", "District", site.district.name),
    Figure(
      "report.variances",
      "Variances needed",
      code.name_all(compliance.standards_with(site, :variance)),
    ),
  ]
}

fn of_standard(site: Site, standard: Standard) -> List<Figure> {
  before = unrounded(site, site.plans.existing(), standard)
  after = unrounded(site, site.plans.proposed(), standard)
  sought = compliance.sought(site, standard)
  asked = if sought is none { List<Int>() } else { after }
  rows: List<(Str, Int?, List<Int>)> = [
    ("limit", site.district.limit(standard), []),
    ("existing", compliance.existing(site, standard), before),
    ("proposed", compliance.proposed(site, standard), after),
    ("sought", sought, asked),
    ("relief", compliance.relief(site, standard), asked),
  ]
  figures = rows.map(((aspect, amount, exact)) => {
    Figure("{standard.name}.{aspect}", "{standard.title}, {aspect}", standard.show(amount), exact)
  })

  figures + [new_area(site, standard)]
}

// Coverage is the only standard whose figure is rounded.
fn unrounded(site: Site, structures: [Structure], standard: Standard) -> List<Int> {
  if standard == :coverage { [covered_area(structures), site.plans.lot.area()] } else { [] }
}

fn new_area(site: Site, standard: Standard) -> Figure {
  name = "{standard.name}.new_area"
  built_area(name, "{standard.title}, new area", compliance.new_area(site, standard))
}

fn of_structure(site: Site, structure: Structure) -> List<Figure> {
  (handle, name) = (structure.handle, structure.name)
  var figures: List<Figure> = [
    Figure("{handle}.width", "{name}, width", units.feet(structure.width)),
    Figure("{handle}.depth", "{name}, depth", units.feet(structure.depth)),
    Figure("{handle}.height", "{name}, height", units.feet(structure.height)),
    built_area("{handle}.area", "{name}, footprint", structure.footprint().area()),
  ]
  for side in code.setbacks {
    distance = side.show(measure(structure, side, site.plans.lot))
    figures.push(Figure("{handle}.{side.name}", "{name}, to {side.name} line", distance))
  }

  figures
}
