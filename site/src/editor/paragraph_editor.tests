import test_tabs { BrowserTab, css, open_tab }
import ../driving { enter }
import ../reading { clauses, flagged_clauses, flagged_in, flagged_words }

with test_tabs

const first = "Analysis, paragraph 1"

fn open_text() -> BrowserTab {
  tab = open_tab("/")
  tab.click("Text")
  tab
}

test "@ offers figures, and the one that's picked is live in the report" {
  tab = open_text()
  tab.type(first, "It is @garage.h")
  expect tab.texts(css("[role=option]")) == ["Garage, height @garage.height 13 ft"]
  tab.press("enter")
  expect tab.value(first) == "It is @garage.height" and clauses(tab, 3)[0] == "It is 13 ft"
}

test "Tab after mending a reference leaves it mended" {
  tab = open_text()
  tab.type(first, "It is @rear.prposed away.")
  for _ in "posed away.".bytes { tab.press("left") }
  tab.press("o")
  tab.press("tab")
  expect clauses(tab, 3)[0] == "It is 18.5 ft away."
}

test "a reference can be mended at any of its letters" {
  set_time_limit(120s)
  tab = open_text()
  name = "lot.area"
  for at in 0..name.size {
    tab.type(first, "@{name[..at]}{name[at + 1..]}.")
    for _ in at..name.size { tab.press("left") }
    tab.press(name[at..at + 1])
    tab.press("tab")
    expect tab.value(first) == "@lot.area."
  }
}

test "a flag says what changed, outlasts typing and a reload, and goes on rereading" {
  tab = open_tab("/")
  enter(tab, "House from left", "6")
  expect flagged_clauses(tab) == ["4.2"]
  tab.click(css(".sheet .flagged"))
  expect tab.is_focused("Existing breaches, paragraph 1")
  tab.type("Existing breaches, paragraph 1", "Now @house.left, yes @house.left.")
  tab.reload()
  tab.click("Text")
  expect tab.texts(css(".flag li")) == ["House, to left line: 5.5 ft → 6 ft"]
  tab.click("Mark reread: Existing breaches, paragraph 1")
  expect tab.count(css(".sheet .flagged")) == 0
}

test "typing in one paragraph, and rereading it, leaves the other flags up" {
  tab = open_text()
  tab.click("Apply plans B")
  tab.type("Analysis, paragraph 2", "It is smaller now.")
  expect flagged_clauses(tab) == ["3.2", "3.3", "5.2", "5.3", "5.4", "5.5", "6.1"]
  tab.click("Mark reread: Analysis, paragraph 2")
  expect flagged_clauses(tab) == ["3.3", "5.2", "5.3", "5.4", "5.5", "6.1"]
}

test "a measurement that's typed out can be made a reference" {
  tab = open_text()
  tab.type(first, "A 3 ft fence runs for 110 feet.")
  tab.click("Cite @lot.depth")
  expect tab.value(first) == "A 3 ft fence runs for @lot.depth."
}

test "citing leaves no stray dot, and doesn't run into the next sentence" {
  (text, name, printed) = each(
    ("It is 110 feet.The end.", "lot.depth", "It is 110 ft. The end."),
    ("It adds 756 sq. ft. of floor.", "addition.area", "It adds 756 sq ft of floor."),
  )
  tab = open_text()
  tab.type(first, text)
  tab.click("Cite @{name}")
  expect clauses(tab, 3)[0] == printed
}

test "a figure that's picked just before a full stop doesn't run into the next sentence" {
  tab = open_text()
  tab.type(first, "It is @lot.d.The end.")
  for _ in ".The end.".bytes { tab.press("left") }
  tab.press("e")
  tab.press("enter")
  expect clauses(tab, 3)[0] == "It is 110 ft. The end."
}

fn as_planners_write() -> Text {
  (area, distance) = each(("756 sf", "18.5'"), ("756 SF", "18.5’"), ("756 sq.ft.", "18.5 Feet"))
  "The addition covers {area} and stands {distance} from the rear line."
}

test "measurements in a planner's shorthand get hints, and are flagged by a revision" {
  tab = open_text()
  text = as_planners_write()
  tab.type(first, text)
  hints = tab.texts(css(".typed-out"))
  expect hints.size == 2
  expect hints[0].contains("Cite @addition.area") and hints[1].contains("Cite @addition.rear")
  tab.click("Apply plans B")
  expect flagged_words(tab).has(text)
}

test "measurements in a planner's shorthand can be made references" {
  tab = open_text()
  tab.type(first, as_planners_write())
  tab.click("Cite @addition.area")
  tab.click("Cite @addition.rear")
  tab.click("Apply plans B")
  expect clauses(tab, 3)[0] == "The addition covers 648 sq ft and stands 23 ft from the rear line."
}

test "an old breach's shortfall, copied from the table, is flagged when it changes" {
  tab = open_text()
  text = "The house is 2.5 ft short of its side yard."
  tab.type(first, text)
  tab.click("Plans")
  enter(tab, "House from left", "4")
  expect flagged_words(tab).has(text)
}

test "a distance over a lot line is flagged when it changes, however its sign is written" {
  tab = open_tab("/")
  enter(tab, "Garage from left", "52.25")
  tab.click("Text")
  text = each("It is at −1.25 ft.", "It is at -1.25 ft.", "It is 1.25 ft over.")
  tab.type(first, text)
  tab.click("Plans")
  enter(tab, "Garage from left", "54")
  expect flagged_words(tab).has(text)
}

test "the depth in a size such as 24'x31.5' can be cited, and is flagged by a revision" {
  tab = open_text()
  tab.type(first, "It is 24'x31.5'.")
  tab.click("Apply plans B")
  expect flagged_words(tab).has("It is 24'x31.5'.")
  tab.click("Plans A")
  tab.click("Cite @addition.depth")
  expect clauses(tab, 3)[0] == "It is 24'x 31.5 ft."
}

test "any change of figures flags every typed-out measurement and says why, after rereading too" {
  set_time_limit(120s)
  tab = open_text()
  texts = [
    `It stands 18'-6" from the line.`,
    "It adds 756 sq.ft of floor.",
    "It is about 32 feet deep.",
    "It is 24 by 31.5 feet.",
  ]
  for at, text in texts {
    tab.click("Add a paragraph to Analysis")
    tab.paste("Analysis, paragraph {4 + at}", text)
  }

  tab.click("Plans")
  enter(tab, "Addition width", "22")
  expect flagged_in(tab, 3) == ["3.2", "3.3", "3.4", "3.5", "3.6", "3.7"]
  tab.click("Text")
  expect tab.texts(css(".flag")).count(it => it.contains("typed out")) == 4
  for number in 2..=7 { tab.click("Mark reread: Analysis, paragraph {number}") }
  expect flagged_in(tab, 3) == []
  tab.click("Apply plans B")
  expect flagged_in(tab, 3) == ["3.2", "3.3", "3.4", "3.5", "3.6", "3.7"]
}

test "the flag of a typed-out measurement lists the figures that changed" {
  tab = open_text()
  tab.type(first, "It is 12 ft high.")
  tab.click("Plans")
  enter(tab, "Garage height", "14")
  tab.click("1 to do")
  tab.click("3 figures changed")
  expect tab.texts(css(".flag li")) == [
    "Accessory height, existing: 13 ft → 14 ft",
    "Accessory height, proposed: 13 ft → 14 ft",
    "Garage, height: 13 ft → 14 ft",
  ]
}

test "a decade and a word that begins like a unit get no hint and no flag" {
  tab = open_text()
  text = "Built in the 1920's on 12 Footings."
  tab.type(first, text)
  expect tab.count(css(".typed-out")) == 0
  tab.click("Apply plans B")
  expect clauses(tab, 3)[0] == text and not flagged_words(tab).has(text)
}

test "@@ prints one @, and the @ of 24x@ begins a reference" {
  tab = open_text()
  tab.type(
    first,
    "Write josé@@town.example or pat@town.example @@7pm about the 24x@addition.depth room.",
  )
  expect clauses(tab, 3)[0]
    == "Write josé@town.example or pat@town.example @7pm about the 24x31.5 ft room."
  expect tab.count(css(".flagged")) == 0
}

test "figures are offered after 24x@, and not after @@ or in an address" {
  tab = open_text()
  (lead, offers) = each(("24x@", 1), ("@@@", 1), ("@@", 0), ("josé@@", 0), ("alex@", 0))
  tab.type(first, "See {lead}garage.h")
  expect tab.count(css("[role=option]")) == offers
  tab.press("tab")
  expect tab.value(first) == "See {lead}garage.h{"eight".repeat(offers)}"
}

test "an @ can be doubled from in front, without picking a figure" {
  tab = open_text()
  tab.type(first, "At @7pm")
  for _ in "@7pm".bytes { tab.press("left") }
  tab.press("@")
  tab.press("tab")
  expect clauses(tab, 3)[0] == "At @7pm"
}

test "a misspelled reference shows no number, and is flagged" {
  tab = open_text()
  tab.type(first, "It is @lot.widht.")
  expect flagged_words(tab) == ["It is [no figure @lot.widht]."]
  expect tab.has_text(css(".problem"), "For a plain @, type @@.")
}

test "a run of typing is one step to undo, and so is a deletion" {
  tab = open_text()
  tab.click("Add a paragraph to Analysis")
  expect tab.is_focused("Analysis, paragraph 4")
  tab.type("Analysis, paragraph 4", "One")
  for key in ["space", "m", "o", "r", "e"] { tab.press(key) }
  tab.click("Delete Analysis, paragraph 4")
  tab.click("Undo")
  expect clauses(tab, 3)[3] == "One more"
  tab.click("Undo")
  expect clauses(tab, 3).size == 3
}

test "Undo brings back words that were typed and then wiped out" {
  tab = open_text()
  tab.type(first, "My case.")
  tab.press("ctrl+a")
  tab.press(each("backspace", "x"))
  tab.click("Plans")
  tab.click("Undo")
  expect clauses(tab, 3)[0] == "My case."
}
