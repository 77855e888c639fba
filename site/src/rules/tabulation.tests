// Compares the table and Existing breaches with a survey of a tiny lot, made one spot at a time.
import ./code { Kind }
import ./drawing
import ./tiny_lot { Shape, mixed_or_alike, site_of }
import ./wording

fn spots_under(it: Structure) -> List<Spot> {
  List.filled_by(it.width * it.depth, at => Spot {
    x: it.left + at % it.width,
    y: it.front + at / it.width,
  })
}

// These are the tiny district's front, yard at the sides and rear, and height.
table limits(kind: Kind) -> (Int, Int, Int) {
  :principal => (2, 2, 1)
  :accessory => (3, 1, 2)
  :porch     => (1, 3, 3)
}

fn crossing(it: Structure, standard: Standard) -> List<Spot> {
  (front, yard, height) = limits(it.kind)
  spots_under(it).filter(spot => match standard.measure {
    :front => spot.y < front
    :left => spot.x < yard
    :right => spot.x >= 5 - yard
    :rear => spot.y >= 5 - yard
    else => it.height > height
  })
}

fn figure(it: Structure, standard: Standard) -> Int {
  match standard.measure {
    :front => it.front
    :left => it.left
    :right => 5 - it.left - it.width
    :rear => 5 - it.front - it.depth
    else => it.height
  }
}

// Returns the worst figure, and how far it is from the limit.
fn worst(among: [Structure], standard: Standard) -> (Int?, Int) {
  figures = among.map(it => figure(it, standard)).sorted()
  (least, most) = (figures[0], figures[figures.size - 1])
  (front, yard, height) = limits(among[0].kind)
  match standard.measure {
    :height => (some(most), most - height)
    :front => (some(least), front - least)
    else => (some(least), yard - least)
  }
}

fn worsened(it: Structure, all: [Structure], standard: Standard) -> List<Spot> {
  if it.status != :added { return [] }
  as_tall = all.filter(other => other.status != :added and other.height >= it.height)
  built_up = as_tall.flat_map(other => spots_under(other))
  crossing(it, standard).filter(spot => not built_up.has(spot))
}

test "each variance has its own figures, and every old breach beside it is named" (
  shapes: [Shape; 6],
) {
  site = site_of(mixed_or_alike(shapes))
  expect rows(site, :coverage).size == 1

  for standard in Standard.all.filter(it => it != :coverage) {
    // Each kind is judged as if it were alone on the lot.
    all = site.plans.structures.filter(it => it.kind == standard.kind)
    found = all_rows(site).filter(it => it.standard == standard)
    if all.is_empty() and standard.kind != :principal {
      expect found.is_empty()
      continue
    }

    offenders = all.filter(it => not worsened(it, all, standard).is_empty())
    if offenders.is_empty() {
      expect found.size == 1 and found[0].verdict != :variance
      continue
    }

    asked = worst(offenders, standard)
    sought = standard.show(asked.0)
    expect found[0].verdict == :variance and (found[0].proposed, found[0].miss()) == asked
    expect wording.request(site).any(it => it.starts_with("{standard.title}: to allow {sought},"))
    if standard.is_setback() {
      drawn =
        drawing.dimensions(site).filter(it => it.standard == standard and it.verdict == :variance)
      expect drawn.map(it => it.label) == [sought]
    }

    needy = all.flat_map(it => worsened(it, all, standard))
    apart = all
      .filter(it => it.status != :removed and not offenders.has(it))
      .filter(it => crossing(it, standard).any(spot => not needy.has(spot)))
    clauses = wording.existing_breaches(site).filter(it => it.starts_with(standard.title))
    if apart.is_empty() {
      expect found.size == 1 and clauses.is_empty()
      expect asked == worst(all.filter(it => it.status != :removed), standard)
      continue
    }

    expect found.size == 2 and clauses.size == 1
    expect found[1].verdict == :existing
    expect (found[1].proposed, found[1].miss()) == worst(apart, standard)
    expect all.filter(it => clauses[0].contains(it.name)) == apart
    expect apart.all(
      it => clauses[0].contains("{it.name} at {standard.show(figure(it, standard))}")
    )
  }
}
