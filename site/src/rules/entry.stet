// What's typed in a field for a length or a share. Nothing here rounds.
import ./units { foot, hundredth, inch }

// Each other way to write a mark, and the straight one. A phone types an opening quote after a
// space. The last two are no-break spaces.
const spellings: List<(Text, Text)> = [
  ("ft", "'"), ("’", "'"), ("‘", "'"), ("′", "'"),
  ("in", "\""), ("”", "\""), ("“", "\""), ("\u{2033}", "\""),
  ("\u{a0}", " "), ("\u{202f}", " "),
]

// Reads a plain number, as a count of hundredths.
pub fn read_number(typed: Str) -> Int? { units.Feet.read(typed.trim())?.units }

// Reads a plain number of feet, or a length with marks.
pub fn read_length(typed: Str) -> Int? {
  if read_number(typed) is some(plain) { return plain.checked_mul(hundredth) }
  var text = typed.lower_ascii()
  for (spelling, straight) in spellings { text = text.replace(spelling, straight) }
  read_marked(text)
}

// Reads feet and inches, feet alone or inches alone, with straight marks.
fn read_marked(text: Str) -> Int? {
  (feet, after) = text.cut('\'')
  rest = after?.trim() else return read_whole(try text.trim().strip_suffix("\""), inch)
  if rest.is_empty() { return read_feet_alone(feet) }
  inches = try read_whole(rest.trim_prefix("-").trim_suffix("\""), inch)
  if inches >= foot { return none }
  (try read_whole(feet, foot)).checked_add(inches)
}

fn read_whole(count: Str, unit: Int) -> Int? {
  (try count.trim().parse_digits(10)).checked_mul(unit)
}

// A plain number may have a sign or an exponent, but one with a mark may not.
fn read_feet_alone(feet: Str) -> Int? {
  if not feet.trim().bytes.all(c => c is '0'..='9' | '.') { return none }
  (try read_number(feet)).checked_mul(hundredth)
}

pub fn write_number(hundredths: Int) -> Text { units.number(hundredths).replace(",", "") }

// Decimal feet would round a length such as 18'7", so that keeps its inches. One that's neither
// hundredths nor inches can only come from a file that was edited by hand.
pub fn write_length(length: Int) -> Text {
  if length % hundredth != 0 and length % inch == 0 {
    return "{length / foot}'{length % foot / inch}\""
  }

  units.feet(length).trim_suffix(" ft").replace(",", "")
}

// Once its marks are straight, a length is worth the same however it's written. Twelve inches or
// more are refused after feet.
pub proof fn inches_are_twelfths(feet: u16, inches: u16) {
  spec length = if inches < 12 { some(300 * Int(feet) + 25 * Int(inches)) } else { none }
  claim read_marked("{feet}'{inches}\"") == length
  claim read_marked("{feet}'-{inches}\"") == length
  claim read_marked("{feet}' {inches}\"") == length
  claim read_marked("{feet}'{inches}") == length

  digits_are_read(feet)
  digits_are_read(inches)
  prove "{feet}'{inches}\"".cut('\'') == ("{feet}", some("{inches}\""))
  prove "{feet}'-{inches}\"".cut('\'') == ("{feet}", some("-{inches}\""))
  prove "{feet}' {inches}\"".cut('\'') == ("{feet}", some(" {inches}\""))
  prove "{feet}'{inches}".cut('\'') == ("{feet}", some("{inches}"))
  prove "{inches}\"".trim() == "{inches}\""
  prove "-{inches}\"".trim_prefix("-").trim_suffix("\"") == "{inches}"
  prove "{inches}".trim_prefix("-").trim_suffix("\"") == "{inches}"
}

proof fn digits_are_read(count: u16) {
  claim "{count}".trim() == "{count}"
  claim read_whole("{count}", foot) == 300 * Int(count)
  claim read_whole("{count}", inch) == 25 * Int(count)
}

pub proof fn inches_alone_are_twelfths(inches: u32) {
  claim read_marked("{inches}\"") == 25 * Int(inches)
}

pub proof fn a_foot_mark_changes_nothing(number: Str) {
  require number.size < Size.max_items()
  require every c in number.bytes { c is '0'..='9' | '.' }
  claim read_marked("{number}'") == read_number(number)?.checked_mul(3)
}
