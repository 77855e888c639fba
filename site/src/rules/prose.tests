expect parse("") == []

expect parse("It is @rear.proposed.")
  == [:words("It is "), :reference("rear.proposed"), :words(".")]

expect references("(@lot.width×@lot.depth) @oops") == ["lot.width", "lot.depth", "oops"]
expect references("Write to clerk@town.example, or meet @ noon. @") == []

test "typed measurements are recognized however they're spelled" {
  expect parse("12.50 feet") == [:typed("12.50 feet", "12.5 ft")]
  expect parse("20-foot") == [:typed("20-foot", "20 ft")]
  expect parse("6000 square feet") == [:typed("6000 square feet", "6,000 sq ft")]
  expect parse("30.0%") == [:typed("30.0%", "30%")]
}

test "other numbers are only words" {
  text = each("Built in 1926.", "12 footings", "R2 ft", "5 percentage points")
  expect parse(text) == [:words(text)]
}

test "no text is lost" (parts: List<(Text, u8)>) {
  hooks = ["@", "@lot.area", ".", "7", " ft", ",", "%", " "]
  text = parts.map(((words, pick)) => "{words}{hooks[pick % 8]}").join("")
  expect parse(text).map(piece => piece.source()).join("") == text
}
