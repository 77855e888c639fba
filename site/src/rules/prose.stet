// Finds the references in a paragraph, and any measurements that were typed out instead.
import unicode

// A `typed` piece is a measurement as it was written, such as "12.50 feet", and then as the report
// would write it, "12.5 ft". An `at_sign` is written "@@".
pub type Piece = words(Text) | at_sign | reference(Text) | typed(written: Text, usual: Text)

const name_letters = ascii_set_where(c => c is 'a'..='z' | 'A'..='Z' | '0'..='9' | '_')
const digits = ascii_set("0123456789")

const foot_marks = ['\'', '’', '′']
const spaces = [' ', '\u{a0}', '\u{202f}']  // The last two are no-break spaces.

// Each way to spell a unit, and the report's own. The first that fits is taken.
const spellings: List<(Text, Text)> = [
  ("square feet", " sq ft"), ("square foot", " sq ft"), ("square-foot", " sq ft"),
  ("sq ft", " sq ft"), ("sq. ft.", " sq ft"), ("sq. ft", " sq ft"), ("sq.ft.", " sq ft"),
  ("sq.ft", " sq ft"), ("sqft", " sq ft"), ("sf", " sq ft"), ("s.f.", " sq ft"),
  ("feet", " ft"), ("foot", " ft"), ("ft", " ft"),
  ("percent", "%"), ("%", "%"),
]

pub fn Piece.source(self) -> Text {
  match self {
    :words(text) | :typed(text, _) => text
    :at_sign => "@@"
    :reference(name) => "@{name}"
  }
}

pub fn parse(text: Str) -> List<Piece> {
  var pieces = List<Piece>(), done = 0, at = 0
  while at < text.size {
    piece = piece_at(text, at) else {
      at += 1
      continue
    }

    if done < at { pieces.push(:words(text[done..at])) }
    at += piece.source().size
    done = at
    pieces.push(piece)
  }

  if done < text.size { pieces.push(:words(text[done..])) }
  pieces
}

pub fn references(text: Str) -> List<Text> {
  parse(text).filter_map(piece => if piece is :reference(name) { some(name) } else { none })
}

// Returns the text with a reference in place of the piece at `position`.
pub fn link(text: Str, position: Int, name: Str) -> Text {
  sources = parse(text).map(piece => piece.source())
  rest = sources[position + 1..].join("")

  // The last dot of "756 s.f." may be the sentence's full stop too, and then it has to stay.
  stop = if sources[position].ends_with(".") and follows_full_stop(rest) { "." } else { "" }
  before = sources[..position].join("")
  gap = if ends_in(before, name_letters) or not can_cite_after(before) { " " } else { "" }
  "{before}{gap}@{name}{after_reference(stop + rest)}"
}

// An @ after this text would begin a reference.
pub fn can_cite_after(text: Str) -> Bool { parse("{text}@a").last() == Piece.reference("a") }

// A dot is taken to end its sentence if it ends the line, or if the next word has a capital.
fn follows_full_stop(text: Str) -> Bool {
  next = first_char(unicode.trim(text.cut('\n').0)) else return true
  unicode.is_upper(next)
}

// Adds a space if the text would otherwise run into the name before it.
pub fn after_reference(text: Str) -> Text {
  rest = text.trim_prefix(".")
  if rest.is_empty() or not name_letters.has(rest[0]) { return text }
  if text.starts_with(".") { ". {rest}" } else { " {rest}" }
}

// Nothing begins in the middle of a word, so an email address isn't a reference.
fn piece_at(text: Str, at: Int) -> Piece? {
  if begins_number(text, at) { return typed_measurement(text[at..]) }
  if text[at] != '@' { return none }
  if text[at..].starts_with("@@") { return :at_sign }
  if ends_in_word(text[..at]) { return none }
  name = joined_runs(text[at + 1..], name_letters, ".")
  if name.is_empty() { none } else { Piece.reference(name) }
}

// The x of "24x" or "24'x" stands for "by", and isn't a word.
fn ends_in_word(text: Str) -> Bool {
  last = text[text.trim_end_chars(name_letters).size..]
  not last.is_empty() and last.trim_start_chars(digits) is not ("x" | "X")
}

fn ends_in(text: [u8], letters: AsciiSet) -> Bool { letters.has(text.last() else return false) }

// A number may begin with its point, or follow the x of "24x31.5". It's never the end of another.
fn begins_number(text: [u8], at: Int) -> Bool {
  has_point = text[at] == '.'
  if not digits.has(text.get(at + Int(has_point)) else return false) { return false }
  if at == 0 { return true }
  earlier = text[..at - 1]
  match text[at - 1] {
    'x' | 'X' => ends_in(earlier, digits) or not ends_in(earlier, name_letters)
    '.' | ',' => not has_point and not ends_in(earlier, digits)
    else => not name_letters.has(text[at - 1])
  }
}

fn typed_measurement(text: Str) -> Piece? {
  from_digits = text.trim_prefix(".")
  runs = joined_runs(from_digits, digits, ".,")
  (unit, rest) = try read_unit(from_digits[runs.size..])
  number = if text.starts_with(".") { "0.{runs}" } else { runs }
  usual = number.replace(",", "").without_trailing_zeros().with_commas()
  Piece.typed(text[..text.size - rest.size], "{usual}{unit}")
}

// Reads the unit that follows a number. Returns it as the report writes it, and the text after it.
fn read_unit(text: Str) -> (Text, Str)? {
  if after_one_of(text, foot_marks) is some(rest) {
    // In "the 1920's" the mark is an apostrophe.
    if first_char(rest) is some(next) and unicode.is_letter(next) { return none }
    return (" ft", rest)
  }

  word = (after_one_of(text, spaces) else text).trim_prefix("-")
  for (spelling, unit) in spellings {
    if after_word(word, spelling) is some(rest) { return (unit, rest) }
  }

  none
}

// Returns what follows `word`, if the text begins with it in any case and with any kind of space.
fn after_word(text: Str, word: Str) -> Str? {
  var rest = text
  for c in word.chars {
    invariant rest.size <= text.size  // So no piece is empty, and `parse` ends.

    rest = try if c == ' ' {
      after_one_of(rest, spaces)
    } else {
      after_one_of(rest, [c, unicode.upper_char(c)])
    }
  }

  if word.ends_with(".") or rest.is_empty() or not name_letters.has(rest[0]) { rest } else { none }
}

fn after_one_of(text: Str, choices: [Char]) -> Str? {
  var rest = text
  if choices.has(try rest.next_char()) { rest } else { none }
}

fn first_char(take text: Str) -> Char? { text.next_char() }

// Returns the runs of `letters` that begin the text, with one of `joiners` between each two. The
// full stop that ends a sentence has no run after it, so it's left out.
fn joined_runs(text: Str, letters: AsciiSet, joiners: Str) -> Text {
  var end = text.bytes.skip(0, letters)
  while 0 < end < text.size - 1 and joiners.has(text[end]) and letters.has(text[end + 1]) {
    end = text.bytes.skip(end + 1, letters)
  }

  text[..end]
}
