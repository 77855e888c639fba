import ./samples

// Replaces a run of the text. `end` picks its start, its end or its middle, since damage where two
// cases meet is the likeliest to spread.
data Damage { end: u8, offset: u16, size: u8, junk: u8 }

const junk = [
  "",
  "wide",
  `"`,
  `\`,
  "{", "}",
  "]",
  ",",
  `{"details":`,
  `"is_final":true}`,
  `],"open":`,
]

fn Damage.applied_to(self, text: Str) -> Text {
  offset = [@offset % 20, text.size - @offset % 20, @offset % text.size][@end % 3]
  before = text.first_bytes(offset)
  "{before}{junk[@junk % junk.size]}{text[text.first_bytes(offset + @size).size..]}"
}

test "whatever damage the other cases have, each good one opens" (damage: [Damage?; 3]) {
  texts = samples.all().map(it => cabinet.write_file(it))
  stored = List.filled_by(3, at => damage[at]?.applied_to(texts[at]) else texts[at])
  opened = read_cabinet(`{"reports":[` + stored.join(",") + `],"open":0}`)?.reports else []
  for at, text in texts {
    if damage[at] is none { expect opened.any(it => json.encode(it) == text) }
  }
}
