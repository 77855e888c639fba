// Shows that no figure takes another's name.
part of figures

// The name is in the list, and only with these words.
spec fn gives(all: [Figure], name: Str, words: Str) -> Bool {
  (any it in all { it.name == name }) and every it in all {
    if it.name == name { it.value.text == words }
  }
}

spec fn is_of_a_standard(name: Str) -> Bool {
  any standard: Standard {
    any aspect: Aspect { name == aspect.name_for(standard) }
  }
}

spec fn is_right(site: Site, figure: Figure) -> Bool {
  every standard: Standard {
    every aspect: Aspect {
      if figure.name == aspect.name_for(standard) {
        site.is_held_to(standard) and figure.value.text == aspect.words(site, standard)
      }
    }
  }
}

spec fn is_a_lot_area(name: Str) -> Bool { name is "lot.area" | "lot.covered" }

spec fn gives_lot_areas(all: [Figure], site: Site) -> Bool {
  gives(all, "lot.area", units.land_area(site.plans.lot.area()))
    and gives(
      all,
      "lot.covered",
      units.built_area(covered_area(site.standing_once_built(:coverage))),
    )
}

spec fn are_only_of_structures(all: [Figure], site: Site) -> Bool {
  every it in all {
    not is_of_a_standard(it.name)
      and if is_a_lot_area(it.name) {
        any owner in site.plans.structures { owner.handle == "lot" }
      }
  }
}

proof fn names_differ(a: Standard, x: Aspect, b: Standard, y: Aspect) {
  about x.name_for(a), y.name_for(b)
  claim (x.name_for(a) == y.name_for(b)) == (a == b and x == y)
}

proof fn standards_have_their_figures(site: Site) {
  require every standard in site.standards() { of_standard(site, standard) returns _ }

  spec all = site.standards().flat_map(standard => of_standard(site, standard))
  claim every it in all { is_right(site, it) and not is_a_lot_area(it.name) }
  claim every standard: Standard {
    every aspect: Aspect {
      if site.is_held_to(standard) and aspect.applies_to(standard) {
        any it in all { it.name == aspect.name_for(standard) }
      }
    }
  } by {
    prove site.standards().has(standard)
    own = of_standard(site, standard)
    prove Aspect.all[Int(aspect)] == aspect
    prove own.has(own[Int(aspect)]) and own[Int(aspect)].name == aspect.name_for(standard)
    prove all.has(own[Int(aspect)])
  }
}

proof fn structures_keep_to_their_names(site: Site) {
  require every structure in site.plans.structures { of_structure(site, structure) returns _ }
  claim are_only_of_structures(
    site.plans.structures.flat_map(structure => of_structure(site, structure)),
    site,
  )
}

proof fn none_is_shadowed(site: Site, standards: [Figure], lot: [Figure], structures: [Figure]) {
  require every standard: Standard {
    every aspect: Aspect {
      if site.is_held_to(standard) and aspect.applies_to(standard) {
        any it in standards { it.name == aspect.name_for(standard) }
      }
    }
  }

  require every it in standards { is_right(site, it) and not is_a_lot_area(it.name) }
  require gives_lot_areas(lot, site)
  require every it in lot { not is_of_a_standard(it.name) }
  require are_only_of_structures(structures, site)

  spec all = standards + lot + structures
  claim every standard: Standard {
    every aspect: Aspect {
      if site.is_held_to(standard) and aspect.applies_to(standard) {
        gives(all, aspect.name_for(standard), aspect.words(site, standard))
      }
    }
  }

  claim every standard: Standard {
    every aspect: Aspect {
      if not site.is_held_to(standard) {
        every it in all { it.name != aspect.name_for(standard) }
      }
    }
  }

  claim if every it in site.plans.structures { it.handle != "lot" } { gives_lot_areas(all, site) }
}

proof fn lot_areas_are_found(site: Site, all: [Figure]) {
  spec by_name = Map.of(all, figure => (figure.name, figure))
  claim if gives_lot_areas(all, site) {
    by_name.get("lot.area")?.value.text == units.land_area(site.plans.lot.area())
      and by_name.get("lot.covered")?.value.text
        == units.built_area(covered_area(site.standing_once_built(:coverage)))
  }
}

proof fn standards_are_found(site: Site, all: [Figure]) {
  spec by_name = Map.of(all, figure => (figure.name, figure))
  claim every standard: Standard {
    every aspect: Aspect {
      if gives(all, aspect.name_for(standard), aspect.words(site, standard)) {
        by_name.get(aspect.name_for(standard))?.value.text == aspect.words(site, standard)
      }
    }
  }
}
