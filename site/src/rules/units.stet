// Every measurement is a whole number of small units, so no verdict rests on a rounded figure.
// Lengths are in hundredths of a foot, areas in the squares of those, and shares in hundredths of a
// percent.

// This is 10,000 feet, which keeps an area times a share well within an Int.
pub const longest = 1_000_000
pub const whole_share = 10_000

pub type Distance = Int where 0 <= it <= longest
pub type Extent = Int where 1 <= it <= longest
pub type Share = Int where 0 <= it <= whole_share

// The share is rounded up. A limit is a whole number of the same units, so the rounded share is
// over a limit exactly when the true one is.
pub fn share_of(part: Int, whole: Int) -> Int {
  require whole > 0
  claim every limit: Share { (result <= limit) == (part * 10_000 <= limit * whole) }
  claim (result - 1) * whole < part * 10_000 <= result * whole

  (part * whole_share).ceil_div(whole)
}

// Writes a count of hundredths in full, as in "1,204.5".
pub fn number(hundredths: Int) -> Text {
  sign = if hundredths < 0 { "−" } else { "" }
  size = hundredths.abs()
  digits = "{size / 100}.{(size % 100).zero_pad(2)}"
  "{sign}{digits.without_trailing_zeros().with_commas()}"
}

pub fn feet(length: Int) -> Text { "{number(length)} ft" }

pub fn percent(share: Int) -> Text { "{number(share)}%" }

// What's built is rounded up and land is rounded down, so a reader who divides one by the other
// never gets less than the true coverage.
pub fn built_area(area: Int) -> Text { "{number(area.ceil_div(100))} sq ft" }

pub fn land_area(area: Int) -> Text { "{number(area.floor_div(100))} sq ft" }
