// Finds the references in a paragraph, and any measurements that were typed out instead.

// A `typed` piece is a measurement as it was written, such as "12.50 feet", and then as the report
// would write it, "12.5 ft".
pub type Piece = words(Text) | reference(Text) | typed(written: Text, usual: Text)

const name_letters = ascii_set_where(c => c is 'a'..='z' | 'A'..='Z' | '0'..='9' | '_')
const digits = ascii_set("0123456789")

// Each way to write a unit, and the report's own.
const spellings: List<(Text, Text)> = [
  ("square feet", " sq ft"), ("square-foot", " sq ft"), ("sq ft", " sq ft"), ("sq. ft", " sq ft"),
  ("feet", " ft"), ("foot", " ft"), ("ft", " ft"),
  ("percent", "%"), ("%", "%"),
]

pub fn Piece.source(self) -> Text {
  match self {
    :words(text) | :typed(text, _) => text
    :reference(name) => "@{name}"
  }
}

pub fn parse(text: Str) -> List<Piece> {
  var pieces = List<Piece>(), done = 0, at = 0
  while at < text.size {
    piece = piece_at(text, at) else {
      at += 1
      continue
    }

    if done < at { pieces.push(:words(text[done..at])) }
    at += piece.source().size
    done = at
    pieces.push(piece)
  }

  if done < text.size { pieces.push(:words(text[done..])) }
  pieces
}

pub fn references(text: Str) -> List<Text> {
  parse(text).filter_map(piece => if piece is :reference(name) { some(name) } else { none })
}

pub fn typed_measurements(text: Str) -> List<Text> {
  parse(text).filter_map(piece => if piece is :typed(_, usual) { some(usual) } else { none })
}

// Returns the text with a reference in place of the piece at `position`.
pub fn link(text: Str, position: Int, name: Str) -> Text {
  sources = parse(text).map(piece => piece.source())
  "{sources[..position].join("")}@{name}{after_reference(sources[position + 1..].join(""))}"
}

// Adds a space if the text would otherwise run into the name before it.
pub fn after_reference(text: Str) -> Text {
  if not text.is_empty() and name_letters.has(text[0]) { " {text}" } else { text }
}

// Nothing begins in the middle of a word, so an email address isn't a reference.
fn piece_at(text: Str, at: Int) -> Piece? {
  if at > 0 and name_letters.has(text[at - 1]) { return none }
  if text[at].is_digit() { return typed_measurement(text[at..]) }
  if text[at] != '@' { return none }
  name = joined_runs(text[at + 1..], name_letters, ".")
  if name.is_empty() { none } else { Piece.reference(name) }
}

fn typed_measurement(text: Str) -> Piece? {
  number = joined_runs(text, digits, ".,")
  rest = text[number.size..].trim_prefix(" ").trim_prefix("-")
  (spelling, unit) = try spellings.first_where(it => starts_with_word(rest, it.0))
  usual = number.replace(",", "").without_trailing_zeros().with_commas()
  Piece.typed(text[..text.size - rest.size + spelling.size], "{usual}{unit}")
}

fn starts_with_word(text: Str, word: Str) -> Bool {
  after = text.strip_prefix(word) else return false
  after.is_empty() or not name_letters.has(after[0])
}

// Returns the runs of `letters` that begin the text, with one of `joiners` between each two. The
// full stop that ends a sentence has no run after it, so it's left out.
fn joined_runs(text: Str, letters: AsciiSet, joiners: Str) -> Text {
  var end = text.bytes.skip(0, letters)
  while 0 < end < text.size - 1 and joiners.has(text[end]) and letters.has(text[end + 1]) {
    end = text.bytes.skip(end + 1, letters)
  }

  text[..end]
}
