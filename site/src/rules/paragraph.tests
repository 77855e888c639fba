import ./fixtures { house, site_with, wing }
import ./plans { Structure }

fn first() -> Figures { figures.of(site_with([house, wing])) }

fn revised() -> Figures {
  figures.of(site_with([house, Structure { ..wing, depth: 1600 }]))
}

fn written(text: Str, basis: [Text] = []) -> Paragraph {
  var paragraph = Paragraph { id: 1, place: :section(1) }
  paragraph.write(text, basis, first())
  paragraph
}

test "only a paragraph that relied on a changed figure is flagged" {
  expect not written("It is @rear.proposed away.").is_flagged(first())
  expect written("It is @rear.proposed away.").is_flagged(revised())
  expect not written("It is @wing.width wide.").is_flagged(revised())
  expect written("It is 18 feet deep.").is_flagged(revised())
  expect written("It is modest.", basis: ["wing.depth"]).is_flagged(revised())
  expect not written(" ", basis: ["wing.depth"]).is_flagged(revised())
}

test "cutting the text and pasting it back doesn't clear a flag, but rereading does" {
  var paragraph = written("@wing.depth")
  paragraph.write("", [], revised())
  paragraph.write("@wing.depth", [], revised())
  expect paragraph.is_flagged(revised())
  paragraph.reread([], revised())
  expect not paragraph.is_flagged(revised()) and paragraph.is_flagged(first())
}

test "a paragraph that was reworded for new plans is flagged if the old ones come back" {
  var paragraph = written("A full @wing.depth")
  paragraph.write("Only @wing.depth", [], revised())
  expect paragraph.is_flagged(first())
}

test "a broken reference can't be cleared by rereading" {
  var paragraph = written("@wing.depth")
  without_wing = figures.of(site_with([house]))
  paragraph.reread([], without_wing)
  expect paragraph.is_flagged(without_wing) and paragraph.is_flagged(first())
}
