// Every measurement is a whole number of small units, so no verdict rests on a rounded figure.
// Lengths are in 300ths of a foot, so that a hundredth and an inch are both whole. Areas are in the
// squares of those, and shares in hundredths of a percent.
pub const foot = 300
pub const inch = foot / 12
pub const hundredth = foot / 100

// This keeps an area times a share well within an Int.
pub const longest = 10_000 * foot
pub const whole_share = 10_000

pub type Distance = Int where 0 <= it <= longest
pub type Extent = Int where 1 <= it <= longest
pub type Share = Int where 0 <= it <= whole_share

pub type Feet = Decimal(2)

// Gives a length that's written in the source, as in `ft(31.5)`.
pub fn ft(amount: Feet) -> Int { amount.units * hundredth }

// The share is rounded up. A limit is a whole number of the same units, so the rounded share is
// over a limit exactly when the true one is.
pub fn share_of(part: Int, whole: Int) -> Int {
  require whole > 0
  claim every limit: Share { (result <= limit) == (part * 10_000 <= limit * whole) }
  claim (result - 1) * whole < part * 10_000 <= result * whole

  (part * whole_share).ceil_div(whole)
}

// Returns the count of thousandths that a reader takes from a text such as "−1,204.5 ft".
pub spec fn amount_in(text: [u8], unit: [u8]) -> Int? {
  signed = try text.strip_suffix(unit)
  digits = signed.strip_prefix("−") else return thousandths_in(signed)
  -(try thousandths_in(digits))
}

spec fn thousandths_in(digits: [u8]) -> Int? {
  (before, after) = digits.cut('.')
  whole = try parsed_int(before.filter(c => c != ','))
  decimals = after else return 1000 * whole
  1000 * whole + (try decimals_in(decimals))
}

spec fn decimals_in(digits: [u8]) -> Int? {
  match digits.size {
    1 => 100 * (try parsed_int(digits))
    2 => 10 * (try parsed_int(digits))
    3 => parsed_int(digits)
    else => none
  }
}

// Writes a count of hundredths in full, as in "1,204.5".
pub fn number(hundredths: Int) -> Text {
  claim amount_in(result, "") == 10 * hundredths

  digits = unsigned((hundredths / 100).abs(), (hundredths % 100).abs() * 10)
  if hundredths < 0 { "−{digits}" } else { digits }
}

fn unsigned(whole: Int, thousandths: Int) -> Text {
  require whole >= 0 and 0 <= thousandths < 1000
  claim thousandths_in(result) == 1000 * whole + thousandths and not result.starts_with("−")

  proof decimal_without_commas(whole)
  before = whole.with_commas()
  if thousandths == 0 { before } else { "{before}.{after_point(thousandths)}" }
}

fn after_point(thousandths: Int) -> Text {
  require 0 < thousandths < 1000
  claim decimals_in(result) == thousandths

  if thousandths % 100 == 0 { return "{thousandths / 100}" }
  if thousandths % 10 == 0 { return (thousandths / 10).zero_pad(2) }
  thousandths.zero_pad(3)
}

// Returns the length that the text gives to the nearest thousandth of a foot, which is 0.3 of a
// length's unit. That's exact for a whole number of hundredths.
pub spec fn length_in(text: [u8]) -> Int? {
  shown = try amount_in(text, " ft")
  length = (3 * shown + 1).floor_div(10)
  if 3 * shown - 10 * length <= 1 { length } else { none }
}

pub fn feet(length: Int) -> Text {
  claim length_in(result) == length

  digits = unsigned((length / foot).abs(), ((length % foot).abs() * 10 + 1) / 3)
  if length < 0 { "−{digits} ft" } else { "{digits} ft" }
}

pub fn percent(share: Int) -> Text {
  claim amount_in(result, "%") == 10 * share

  "{number(share)}%"
}

// What's built is rounded up to a hundredth and land is rounded down, so a reader who divides one
// by the other never gets less than the true coverage.
pub fn built_area(area: Int) -> Text {
  claim amount_in(result, " sq ft") is some(shown) and area <= 90 * shown < area + 900

  "{number(area.ceil_div(foot * hundredth))} sq ft"
}

pub fn land_area(area: Int) -> Text {
  claim amount_in(result, " sq ft") is some(shown) and area - 900 < 90 * shown <= area

  "{number(area.floor_div(foot * hundredth))} sq ft"
}

// A length that falls short of another, by however little, is printed as less than it.
pub proof fn printed_lengths_hide_no_shortfall(length: Int, limit: Int) {
  claim amount_in(feet(length), " ft") is some(shown)
    and amount_in(feet(limit), " ft") is some(shown_limit)
    and (shown < shown_limit) == (length < limit)
    and (shown > 0) == (length > 0)
}

// If the buildings cover too much, so do the areas as they're printed.
pub proof fn printed_areas_hide_no_excess(built: Int, land: Int, limit: Share) {
  require built * 10_000 > limit * land
  claim amount_in(built_area(built), " sq ft") is some(shown_built)
    and amount_in(land_area(land), " sq ft") is some(shown_land)
    and shown_built * 10_000 > limit * shown_land
}
