import ./units

expect parse("") == []

expect parse("It is @rear.proposed.")
  == [:words("It is "), :reference("rear.proposed"), :words(".")]

expect references("(@lot.width×@lot.depth) @oops") == ["lot.width", "lot.depth", "oops"]
expect references("Write to clerk@town.example, or meet @ noon. @") == []
expect references("Or to alex@town.example, r2x@town.example or 24@town.example.") == []

test "typed measurements are recognized however they're spelled" {
  expect parse("12.50 feet") == [:typed("12.50 feet", "12.5 ft")]
  expect parse("20-foot") == [:typed("20-foot", "20 ft")]
  expect parse("6000 square feet") == [:typed("6000 square feet", "6,000 sq ft")]
  expect parse(".5 ft") == [:typed(".5 ft", "0.5 ft")]
  expect parse("30.0%") == [:typed("30.0%", "30%")]
}

test "a number is read whole or not at all, whatever comes before it" (hundredths: u16) {
  for amount in [hundredths % 100, hundredths] {
    usual = units.feet(Int(amount) * units.hundredth)
    written = if usual.starts_with("0.") { usual[1..] } else { usual[..] }
    for lead in [
      "", "about ", "(", "−", "24x", "24.5X", "24'x", "24′x", "24 x", "24×", "a@", "@@",
    ] {
      text = "{lead}{written}"
      pieces = parse(text)
      expect pieces.last() == Piece.typed(written, usual)
      expect references(link(text, pieces.size - 1, "a.b")) == ["a.b"]
    }

    for word in ["R", "box", "R1,"] { expect parse("{word}{usual}") == [:words("{word}{usual}")] }
    for stop in ["So.", "so...", "so,"] {
      expect parse("{stop}{usual}") == [:words(stop), :typed(usual, usual)]
    }
  }
}

test "other numbers are only words" {
  text = each("Built in 1926.", "12 footings", "R2 ft", "5 percentage points")
  expect parse(text) == [:words(text)]
}

test "a foot mark has to touch its number, and no unit runs into a letter" {
  text =
    each("1920's", "1920’S", "5′é", "18 '", "18-'", "18\u{a0}'", "12 Footings", "3 SFRs", "5 sq")
  expect parse(text) == [:words(text)]
}

test "citing an abbreviation keeps its last dot only where that ends the sentence" {
  expect link("756 s.f. of it", 0, "a.b") == "@a.b of it"
  expect link("756 sq.ft., or so", 0, "a.b") == "@a.b, or so"
  expect link("(756 S.F.).", 1, "a.b") == "(@a.b)."
  expect link("756 s.f.", 0, "a.b") == "@a.b."
  expect link("756 sq.ft. It is low.", 0, "a.b") == "@a.b. It is low."
  expect link("756 s.f.\n2. Height", 0, "a.b") == "@a.b.\n2. Height"
  expect link("756 sf. It is low.", 0, "a.b") == "@a.b. It is low."
}

// A saved report stays final only while its references are found as they were when it was saved.
test "no measurement hides a reference or makes one" (picks: [u8; 12]) {
  hooks = [
    "@",
    "@a.b",
    "7",
    "7'",
    "7’",
    "7 s.f.",
    "7\u{a0}SQ.FT.",
    "7 sf",
    "7%",
    ".",
    " ",
    "é",
    "x",
  ]
  text = picks.map(pick => hooks[pick % 13]).join("")
  var expected = List<Text>()
  unescaped = text.replace("@@", "  ")
  for at, byte in unescaped.bytes {
    if byte != '@' or ends_in_word(unescaped[..at]) { continue }
    expected.push(joined_runs(unescaped[at + 1..], name_letters, "."))
  }

  expect references(text) == expected.filter(name => not name.is_empty())
  expect parse(text).map(piece => piece.source()).join("") == text
}

test "no text is lost" (parts: List<(Text, u8)>) {
  hooks = ["@", "@lot.area", ".", "7", " ft", ",", "%", " "]
  text = parts.map(((words, pick)) => "{words}{hooks[pick % 8]}").join("")
  expect parse(text).map(piece => piece.source()).join("") == text
}
