import ./units { ft }

const foot_marks: List<Text> = ["'", "’", "‘", "′", "ft", "FT", "Ft"]
const inch_marks: List<Text> = ["\"", "”", "“", "\u{2033}", "in", "IN", "In"]
const gaps: List<Text> = ["", " ", "  ", "\u{a0}", "\u{202f}"]

type Hundredths = Int where 0 <= it <= 1_000_000
type Inches = Int where 0 <= it <= 120_000

fn pick(choices: [Text], at: u8) -> Text { choices[at % choices.size] }

// Puts any space, or none, around each of the parts.
fn spaced(parts: [Text], picks: [u8]) -> Text {
  var text = pick(gaps, picks[parts.size])
  for at, part in parts { text.add("{part}{pick(gaps, picks[at])}") }
  text
}

test "whole inches are the same length, however they're spelled" (total: Inches, picks: [u8; 8]) {
  (foot_mark, inch_mark) = (pick(foot_marks, picks[6]), pick(inch_marks, picks[7]))
  length = total * 300 / 12
  expect read_length(spaced(["{total}", inch_mark], picks)) == length
  for hyphen in ["", "-"] {
    for last in [inch_mark[..], ""] {
      parts: List<Text> = ["{total / 12}", foot_mark, hyphen, "{total % 12}", last]
      expect read_length(spaced(parts, picks)) == length
    }
  }
}

test "decimal feet are the same with a mark or without" (hundredths: Hundredths, picks: [u8; 4]) {
  number = "{hundredths / 100}.{(hundredths % 100).zero_pad(2)}"
  expect read_length(number) == 3 * hundredths
  expect read_length(spaced([number, pick(foot_marks, picks[3])], picks)) == 3 * hundredths
}

test "a plain number may have spaces, a sign, spare zeros or an exponent" {
  expect read_length(each("18.5", " 18.5 ", "+18.5", "018.500", "1.85e1", "185E-1")) == ft(18.5)
}

expect read_length(".5'") == ft(0.5) and read_length("18'06\"") == ft(18.5)

test "anything else is refused" {
  for typed in [
    `18'12"`, `18.5'6"`, `18'6.5"`, `18'6 1/2"`, "18 6", "18-6", `6"18'`, `-18'6"`, "'", "", `"`,
    `'6"`, `18'"`, "18'-", `18'--6"`, `18'+6"`, `18'6"-`, `18'6""`, "18''", "18'6''", "18'6'",
    `18 6"`, "1 8'", `18'1 0"`, `-0'6"`, "-0'", "+18'", "1e1'", `-6"`, `6.5"`, `6.0"`, `18.0'6"`,
    "18.583", "18.583'", "1,000'", ".'", "1.2.3'", "18 f t", "18 feet", "18 ft.", "6 inches", "ft",
    "18 m", "inf", "30%",
  ] {
    expect (typed, read_length(typed)) == (typed, none)
  }
}

test "a length that's too great to count is refused" {
  huge = each("9223372036854775807", "92233720368547758", "99999999999999999999")
  expect read_length("{huge}{each("", "'", "'6")}") is none
  expect read_length("9223372036854775807\"") is none
  expect read_length("30744573456182586'11\"") is none
}

test "what a field shows can be typed again" (hundredths: Hundredths, inches: Inches) {
  for length in [hundredths * hundredth, inches * inch] {
    expect read_length(write_length(length)) == length
  }
}

expect [ft(1200.5), 222 * inch, 223 * inch, inch, 1].map(write_length)
  == ["1200.5", "18.5", `18'7"`, `0'1"`, "0.003"]
