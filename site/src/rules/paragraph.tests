import ./fixtures { house, site_with, wing }
import ./plans { Structure }
import ./tabulation
import ./tiny_lot { Shape, site_of }
import ./units { ft }
import ./wording

fn first() -> Figures { figures.of(site_with([house, wing])) }

fn revised() -> Figures {
  figures.of(site_with([house, Structure { ..wing, depth: ft(16) }]))
}

fn written(text: Str, basis: [Text] = []) -> Paragraph {
  var paragraph = Paragraph { id: 1, place: :section(1) }
  paragraph.write(text, basis, first())
  paragraph
}

test "only a paragraph that relied on a changed figure is flagged" {
  expect not written("It is @rear.proposed away.").is_flagged(first())
  expect written("It is @rear.proposed away.").is_flagged(revised())
  expect not written("It is @wing.width wide.").is_flagged(revised())
  expect written("It is 18 feet deep.").is_flagged(revised())
  expect written("It is modest.", basis: ["wing.depth"]).is_flagged(revised())
  expect not written(" ", basis: ["wing.depth"]).is_flagged(revised())
}

test "cutting the text and pasting it back doesn't clear a flag, but rereading does" {
  var paragraph = written("@wing.depth")
  paragraph.write("", [], revised())
  paragraph.write("@wing.depth", [], revised())
  expect paragraph.is_flagged(revised())
  paragraph.reread([], revised())
  expect not paragraph.is_flagged(revised()) and paragraph.is_flagged(first())
}

test "a paragraph that was reworded for new plans is flagged if the old ones come back" {
  var paragraph = written("A full @wing.depth")
  paragraph.write("Only @wing.depth", [], revised())
  expect paragraph.is_flagged(first())
}

test "a typed-out measurement is flagged when any figure changes, comes or goes, and only then" {
  closet = Structure {
    ..house,
    handle: "closet",
    left: ft(10),
    width: ft(1),
    depth: ft(1),
    height: ft(1),
  }

  (with_closet, paragraph) = (figures.of(site_with([house, wing, closet])), written("A 3 ft fence"))
  expect paragraph.is_flagged(revised()) and paragraph.is_flagged(with_closet)
  expect not paragraph.is_flagged(figures.of(site_with([
    wing,
    Structure { ..house, name: "Home" },
  ])))

  var reread = copy paragraph
  reread.reread([], with_closet)
  expect not reread.is_flagged(with_closet) and reread.is_flagged(first())
}

test "typing doesn't clear the flag of a typed-out measurement, even by taking it out" {
  var paragraph = written("A 3 ft fence")
  paragraph.write(each("A 4 ft fence", "A fence"), [], revised())
  expect paragraph.is_flagged(revised())
}

test "a broken reference can't be cleared by rereading" {
  var paragraph = written("@wing.depth")
  without_wing = figures.of(site_with([house]))
  paragraph.reread([], without_wing)
  expect paragraph.is_flagged(without_wing) and paragraph.is_flagged(first())
}

test "any figure that's copied from the table is watched, and can be cited under its own standard" (
  shapes: [Shape; 4],
) {
  site = site_of(shapes)
  now = figures.of(site)
  for row in tabulation.all_rows(site) {
    own = row.standard
    cells = [own.show(row.limit), own.show(row.existing), own.show(row.proposed), wording.miss(row)]
    for cell in cells.filter(it => it != "none" and it != "—") {
      var paragraph = Paragraph { id: 1, place: :section(1) }
      paragraph.write("It is {cell}.", [], now)
      expect paragraph.snapshots == [Snapshot(now)]
      offers = figures.reading_as(cell.trim_suffix(" short").trim_suffix(" over"), now)

      // An old wall's row beside a variance is cited by that structure's own figure.
      expect offers.any(it => match it.owner {
        some(owner) => own.kind == owner.kind and it.name == "{owner.handle}.{own.measure.name}"
        none => it.name.starts_with(own.figure_name("")) and it.label.starts_with(own.title)
      })
    }
  }
}

test "any words are printed as they are once each @ is doubled, and a size cites its figure" (
  parts: List<(Text, u8)>,
) {
  hooks = ["@", "@@", "@wing.depth", "é@a", "a@b", "24x", "7", "'", " ft", "."]
  words = parts.map(((text, pick)) => "{text}{hooks[pick % hooks.size]}").join("")
  for lead in [" ", " @", " 24x", " 24.5X", " 24'x", " 24 x", " 24×"] {
    paragraph = written("{words}{lead}".replace("@", "@@") + "@wing.depth")
    expect paragraph.as_last_read() == "{words}{lead}18 ft"
    expect not paragraph.is_flagged(first()) and paragraph.is_flagged(revised())
  }
}

// These are the forms that README.md lists, each with a figure that's in its unit.
fn forms(gap: Str) -> List<(Text, Text)> {
  lengths: List<Text> = ["'", "’", "′", "{gap}feet", "{gap}foot", "{gap}ft"]
  areas = [
    "square feet", "square foot", "square-foot", "sq ft", "sq. ft", "sq. ft.", "sq.ft", "sq.ft.",
    "sqft", "sf", "s.f.",
  ]
  var all = List<(Text, Text)>()
  for unit in lengths { all.push((unit, "wing.depth")) }
  for unit in areas { all.push(("{gap}{unit}", "wing.area")) }
  for unit in ["percent", "%"] { all.push(("{gap}{unit}", "coverage.proposed")) }
  all
}

test "citing any form keeps the next words apart, and a dot only where it ends the sentence" {
  for (unit, _) in forms(" ") {
    stop = if unit.ends_with(".") { "" } else { "." }
    for gap in ["", " "] {
      for next in ["The end", "A.B", "I"] {
        expect prose.link("5{unit}{stop}{gap}{next}", 0, "a.b") == "@a.b. {next}"
      }

      expect prose.references(prose.link("5{unit}.{gap}2_a", 0, "a.b")) == ["a.b"]
      if stop == "" {
        expect prose.link("5{unit}{gap}of it", 0, "a.b") == "@a.b of it"
      }
    }
  }
}

// Each bit of `capitals` says whether one character is a capital.
fn in_mixed_case(text: Str, capitals: u16) -> Text {
  var mixed = ""
  for at, c in text.char_list() {
    mixed.push_char(if (capitals >> at) % 2 == 1 { unicode.upper_char(c) } else { c })
  }

  mixed
}

test "a figure that's typed out in any listed form can be cited, and is flagged when it changes" (
  depth: u16,
  capitals: u16,
  gap: u8,
  space: u8,
  has_commas: Bool,
) {
  before = figures.of(site_with([house, Structure { ..wing, depth: Int(depth) + 1 }]))
  after = figures.of(site_with([house, Structure { ..wing, depth: Int(depth) + 2 }]))
  for (unit, name) in forms([" ", "", "-"][gap % 3]) {
    shown = before.get(name)?.value.text else panic("no such figure")
    number = shown.cut(' ').0.trim_suffix("%").replace(",", if has_commas { "," } else { "" })
    typed =
      number + in_mixed_case(unit, capitals).replace(" ", [" ", "\u{a0}", "\u{202f}"][space % 3])
    text = "It is {typed} in all."
    expect prose.parse(text) == [:words("It is "), :typed(typed, shown), :words(" in all.")]
    expect prose.link(text, 1, name) == "It is @{name} in all."

    var paragraph = Paragraph { id: 1, place: :section(1) }
    paragraph.write(text, [], before)
    expect not paragraph.is_flagged(before) and paragraph.is_flagged(after)
  }
}

test "a finding is written by any letter or digit that shows, and by no other character" {
  for code in 0..0x32000 {
    c = Char.of(code) else continue
    kind = unicode.category(c).label
    counts = (kind.starts_with("L") or kind == "Nd") and not unicode.is_default_ignorable(c)
    finding = Paragraph { id: 1, place: :finding(:rear, :hardship), text: " {c} " }
    expect (code, finding.is_written()) == (code, counts)
  }
}

test "any other paragraph is printed even if it has no letter" {
  expect Paragraph {
    id: 1,
    place: each(:section(1), :condition(:rear)),
    text: "* * *",
  }.is_written()
}
