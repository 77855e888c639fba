import ./samples

// Replaces a run of the text. `end` picks its start, its end or its middle, since damage where two
// cases meet is the likeliest to spread.
data Damage { end: u8, offset: u16, size: u8, junk: u8 }

const junk = [
  "",
  "wide",
  `"`,
  `\`,
  "{", "}",
  "]",
  ",",
  `{"details":`,
  `"is_final":true}`,
  `],"open":`,
]

fn Damage.applied_to(self, text: Str) -> Text {
  offset = [@offset % 20, text.size - @offset % 20, @offset % text.size][@end % 3]
  before = text.first_bytes(offset)
  "{before}{junk[@junk % junk.size]}{text[text.first_bytes(offset + @size).size..]}"
}

test "whatever damage the other cases have, each good one opens" (damage: [Damage?; 3]) {
  texts = samples.all().map(it => cabinet.write_file(it))
  stored = List.filled_by(3, at => damage[at]?.applied_to(texts[at]) else texts[at])
  opened = read_cabinet(`{"reports":[` + stored.join(",") + `],"open":0}`).reports
  for at, text in texts {
    if damage[at] is none { expect opened.any(it => json.encode(it) == text) }
  }
}

// Quince Lane, Tannery Row and Orchard Road, with the last one open and some text from before.
fn stored() -> Text {
  json.encode(Cabinet { ..samples.in_cabinet(), open: 2, unread: [earlier] })
}

const earlier: Text = `{"details":{},"open":1,"unread":"is_final":true}`

expect read_cabinet(stored()).unread == [earlier] and read_cabinet(stored()).open == 2

test "a damaged case's text is kept as it was, and the same case stays open" {
  (part, damaged) = each(
    (`"width":13500`, `"width":"wide"`),
    (`"width":13500`, `"width":wide`),
    (`"handle":"lofts"`, `"handle":"rear"`),
    (`"3 Tannery Row"`, `"3 Tannery Row`),
  )
  opened = read_cabinet(stored().replace(part, damaged))
  expect opened.reports == [samples.quince_lane().saved(), samples.orchard_road().saved()]
  expect opened.open == 1
  expect opened.unread
    == [earlier, cabinet.write_file(samples.tannery_row()).replace(part, damaged)]
}

test "damaged cases are counted one by one, even if they've lost an end" {
  (part, damaged) =
    each((`2027-02-09"`, ""), (`{"details":{"number":"V-27-00`, "V"), (`"is_final":false}`, ""))
  opened = read_cabinet(stored().replace(part, damaged))
  expect opened.unread.size - 1 == stored().split_text(part).size - 1
}

test "a copy that was cut short keeps the cases before the cut" {
  opened = read_cabinet(stored().cut_text("Tomas").0)
  expect opened.reports == samples.in_cabinet().reports[..2]
  expect opened.unread.size == 1 and opened.unread[0].contains("220 Orchard Road")
}

test "a copy that was laid out by hand keeps its good cases" {
  opened = read_cabinet(json.pretty(stored()).replace("13500", each("wide", `"wide"`)))
  expect opened.reports.size == 2 and opened.unread.size == 2 and opened.open == 1
}

test "the samples stand in if no case is good, and the text is kept" {
  text = each("", "wide", "[]", `{"reports":[],"open":0}`)
  expect read_cabinet(text) == Cabinet { ..samples.in_cabinet(), unread: [text] }
}
