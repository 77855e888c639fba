// Reads the browser's copy one case at a time, so that a damaged case never costs a good one.
import json { Json }
import ./cabinet { Cabinet, read_file }
import ./report { SavedCase }
import ./samples

// This is a Cabinet whose cases haven't been read yet.
data Folders<Case> { reports: List<Case>, open: Int, unread: List<Text> = [] }

Folders<Case: Json> is Json

// The samples stand in only if no case is good.
pub fn read_cabinet(text: Str) -> Cabinet {
  if json.try_decode<Cabinet>(text) is some(whole) and whole.reports.all(it => it.is_sound()) {
    return whole
  }

  found = folders_in(text)
  (reports, damaged) = sort_out(found.reports)
  unread = found.unread + damaged
  if reports.is_empty() {
    return Cabinet {
      ..samples.in_cabinet(),
      unread: if unread.is_empty() { [text] } else { unread },
    }
  }

  was_open = found.reports.get(found.open).map(it => read_file(it)) else none
  Cabinet { reports, open: reports.find_where(it => it == was_open) else 0, unread }
}

// Returns the cases that pass a case file's checks, and the text of the rest.
fn sort_out(texts: [Text]) -> (List<SavedCase>, List<Text>) {
  claim result.0 == texts.filter_map(it => read_file(it))
  claim result.1 == texts.filter(it => read_file(it) is none)

  var good = List<SavedCase>(), damaged = List<Text>()
  for text in texts {
    match read_file(text) {
      some(saved) => good.push(saved)
      none => damaged.push(text)
    }
  }

  (good, damaged)
}

fn folders_in(text: Str) -> Folders<Text> {
  whole = json.try_decode<Folders<json.RawJson>>(text) else return cut_apart(text)
  Folders { reports: whole.reports.map(it => it.json()), open: whole.open, unread: whole.unread }
}

const framing = ascii_set("\{}[], \t\r\n")

// One stray quote or brace spoils all the JSON after it, so this goes by the names of the fields.
// The planner's words are never taken for those, since their quotes are escaped.
fn cut_apart(text: Str) -> Folders<Text> {
  (front, unread) = text.cut_last_text(`"unread":`)
  (cases, open) = front.cut_last_text(`"open":`)
  parts = cases.split_text(`"details":`)
  pieces = cut_at_ends(parts[0].replace(`"reports":`, ""))
    + parts[1..].flat_map(part => cut_at_ends(`{"details":` + part))

  Folders {
    reports: pieces.filter(it => not it.trim_chars(framing).is_empty()),
    open: open?.trim_chars(framing).to_int() else 0,
    unread: unread.map(it => json.try_decode<List<Text>>(it.trim_suffix("}")) else [it]) else [],
  }
}

// A case ends with "is_final". If more follows, that's a case which has lost its beginning.
fn cut_at_ends(take text: Str) -> List<Text> {
  var pieces = List<Text>()
  while text.cut_text(`"is_final":`).1?.cut('}').1 is some(rest) {
    pieces.push(text[..text.size - rest.size])
    text = rest
  }

  pieces.push(text)
  pieces
}
