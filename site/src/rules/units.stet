// Every measurement is a whole number of small units, so no verdict rests on a rounded figure.
// Lengths are in hundredths of a foot, areas in the squares of those, and shares in hundredths of a
// percent.

// This is 10,000 feet, which keeps an area times a share well within an Int.
pub const longest = 1_000_000
pub const whole_share = 10_000

pub type Distance = Int where 0 <= it <= longest
pub type Extent = Int where 1 <= it <= longest
pub type Share = Int where 0 <= it <= whole_share

// The share is rounded up. A limit is a whole number of the same units, so the rounded share is
// over a limit exactly when the true one is.
pub fn share_of(part: Int, whole: Int) -> Int {
  require whole > 0
  claim every limit: Share { (result <= limit) == (part * 10_000 <= limit * whole) }
  claim (result - 1) * whole < part * 10_000 <= result * whole

  (part * whole_share).ceil_div(whole)
}

// Returns the count of hundredths that a reader takes from a text such as "−1,204.5 ft".
pub spec fn amount_in(text: [u8], unit: [u8]) -> Int? {
  signed = try text.strip_suffix(unit)
  digits = signed.strip_prefix("−") else return hundredths_in(signed)
  -(try hundredths_in(digits))
}

spec fn hundredths_in(digits: [u8]) -> Int? {
  (before, after) = digits.cut('.')
  whole = try parsed_int(before.filter(c => c != ','))
  decimals = after else return 100 * whole
  match decimals.size {
    1 => 100 * whole + 10 * (try parsed_int(decimals))
    2 => 100 * whole + (try parsed_int(decimals))
    else => none
  }
}

// Writes a count of hundredths in full, as in "1,204.5".
pub fn number(hundredths: Int) -> Text {
  claim amount_in(result, "") == hundredths

  if hundredths < 0 { "−{unsigned(-hundredths)}" } else { unsigned(hundredths) }
}

fn unsigned(hundredths: Int) -> Text {
  require hundredths >= 0
  claim hundredths_in(result) == hundredths and not result.starts_with("−")

  whole = (hundredths / 100).with_commas()
  rest = hundredths % 100
  proof decimal_without_commas(hundredths / 100)
  if rest == 0 { return whole }
  if rest % 10 == 0 { "{whole}.{rest / 10}" } else { "{whole}.{rest.zero_pad(2)}" }
}

pub fn feet(length: Int) -> Text {
  claim amount_in(result, " ft") == length

  "{number(length)} ft"
}

pub fn percent(share: Int) -> Text {
  claim amount_in(result, "%") == share

  "{number(share)}%"
}

// What's built is rounded up and land is rounded down, so a reader who divides one by the other
// never gets less than the true coverage.
pub fn built_area(area: Int) -> Text {
  claim amount_in(result, " sq ft") is some(shown) and area <= 100 * shown < area + 100

  "{number(area.ceil_div(100))} sq ft"
}

pub fn land_area(area: Int) -> Text {
  claim amount_in(result, " sq ft") is some(shown) and area - 100 < 100 * shown <= area

  "{number(area.floor_div(100))} sq ft"
}

// If the buildings cover too much, so do the areas as they're printed.
pub proof fn printed_areas_hide_no_excess(built: Int, land: Int, limit: Share) {
  require built * 10_000 > limit * land
  claim amount_in(built_area(built), " sq ft") is some(shown_built)
    and amount_in(land_area(land), " sq ft") is some(shown_land)
    and shown_built * 10_000 > limit * shown_land
}
