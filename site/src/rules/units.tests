expect feet(0) == "0 ft"
expect feet(ft(10)) == "10 ft"
expect feet(ft(9.99)) == "9.99 ft"
expect feet(ft(1204.5)) == "1,204.5 ft"
expect feet(-ft(0.05)) == "−0.05 ft"
expect feet(ft(18) + 6 * inch) == "18.5 ft"
expect feet(ft(18) + 7 * inch) == "18.583 ft"
expect feet(8 * inch) == "0.667 ft" and feet(-8 * inch) == "−0.667 ft"
expect feet(1) == "0.003 ft" and feet(-1) == "−0.003 ft"

test "a hair over the limit is shown as over it" {
  expect percent(share_of(30_000_000, 100_000_000)) == "30%"
  expect percent(share_of(30_000_001, 100_000_000)) == "30.01%"
}

test "areas are rounded against the applicant" {
  expect built_area(1) == "0.01 sq ft"
  expect land_area(ft(1) * ft(1.01) - 1) == "1 sq ft"
}

test "the largest measurements are still exact" {
  expect share_of(4 * longest * longest - 1, longest * longest) == 40_000
  expect share_of(3 * longest * longest + 1, longest * longest) == 30_001
}

type Hundredths = Int where 0 <= it <= 1_000_000

test "a length in hundredths is never rounded" (hundredths: Hundredths) {
  (whole, fraction) = feet(hundredths * hundredth).trim_suffix(" ft").replace(",", "").cut('.')
  expect "{whole}{(fraction else "").pad_end(2, '0')}".to_int() == hundredths
}

// A saved paragraph holds its figures' text, so a new spelling of the same number would flag it.
fn as_first_written(hundredths: Int) -> Text {
  size = hundredths.abs()
  digits = "{size / 100}.{(size % 100).zero_pad(2)}"
  "{if hundredths < 0 { "−" } else { "" }}{digits.without_trailing_zeros().with_commas()}"
}

test "a number is spelled as it is in saved cases" (whole: i32) {
  for rest in -99..=99 {
    hundredths = Int(whole) * 100 + rest
    expect number(hundredths) == as_first_written(hundredths)
    expect feet(hundredths * hundredth) == "{as_first_written(hundredths)} ft"
  }
}
