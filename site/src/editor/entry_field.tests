// When an entry ends, and what happens to it until then.
import test_tabs { BrowserTab, css, open_tab }
import ../driving { enter, look_away, type_on }
import ../reading { first_row, rows_of, stamp }
import ../rules/entry
import ../rules/units

with test_tabs

test "a look at another tab in the middle of an entry changes nothing" {
  (before, after) = each(("25'", `3"`), ("25 ft ", "3 in"), ("25.", "25"), ("25'-", "3"))
  tab = open_tab("/")
  tab.type("Addition depth", before)
  look_away(tab, "Addition depth")
  expect tab.value("Addition depth") == before
  type_on(tab, after)
  tab.press("enter")
  expect tab.value("Addition depth") == "25.25" and tab.count(css(".toast")) == 0
  expect rows_of(tab, "Rear")
    == ["Rear setback | min 25 ft | 50 ft | 24.75 ft | 0.25 ft short | Variance needed"]
  tab.click("Undo")
  expect tab.value("Addition depth") == "31.5" and tab.is_disabled("Undo")
}

test "after an arrow key, the figure that the field began with can be entered again" {
  tab = open_tab("/")
  tab.type("Addition depth", "24")
  tab.press("up")
  tab.type("Addition depth", "31.5")
  if each(true, false) { tab.press("enter") } else { tab.click("Lot width") }
  expect rows_of(tab, "Rear")
    == ["Rear setback | min 25 ft | 50 ft | 18.5 ft | 6.5 ft short | Variance needed"]
  expect tab.count(css(".flagged, .flag")) == 0
  tab.reload()
  expect tab.value("Addition depth") == "31.5"
}

test "an entry after an arrow key reaches the coverage limit, and a final report" {
  tab = open_tab("/")
  tab.click("Code")
  tab.type("R-1 Village max coverage", "34")
  tab.press("up")
  enter(tab, "R-1 Village max coverage", "30")
  expect rows_of(tab, "Lot coverage")
    == ["Lot coverage | max 30% | 21.4% | 31% | 1% over | Variance needed"]

  tab.click("Plans")
  tab.type("Garage height", "15")
  tab.press("down")
  enter(tab, "Garage height", "13")
  tab.click("Mark final")
  expect stamp(tab) == "Final"
  expect tab.texts(css(".key li"))[1].ends_with("13 ft high")
}

// Both fields begin at 30. The texts join up into entries that are good, half made or out of range.
table Keys | text: Str {
  first    | "30"
  other    | "24"
  half     | ".5"
  feet     | "25'"
  inches   | `3"`
  most     | "100"
  blank    | " "
}

type Step = type_over(Keys) | type_more(Keys) | up | down | away | enter | shift_enter | move_on
type Steps = List<Step> where it.size <= 10

// What the planner expects of a field. `amounts` has each figure that the report has had.
data Model { is_length: Bool, text: Text = "30", amounts: List<Int>, is_refused: Bool = false }

fn Model.amount(self) -> Int { @amounts[@amounts.size - 1] }

fn Model.written(self, amount: Int) -> Text {
  if @is_length { entry.write_length(amount) } else { entry.write_number(amount) }
}

fn Model.typed(self) -> Int? {
  if @is_length { entry.read_length(@text) } else { entry.read_number(@text) }
}

fn Model.allows(self, amount: Int) -> Bool {
  if @is_length { 0 < amount <= units.ft(10_000) } else { 0 <= amount <= 100_00 }
}

fn Model.apply_or_refuse(edit self, entered: Int?) {
  if entered is some(amount) and @allows(amount) {
    if amount != @amount() { @amounts.push(amount) }
  } else {
    @is_refused = true
  }

  @text = @written(@amount())
}

// A nudge from a good figure to one that's out of range changes nothing, not even the text.
fn Model.nudge(edit self, by: Int) {
  from =
    (if @text.is_blank() { some(@amount()) } else { @typed() }) else return @apply_or_refuse(none)
  to = from + by * (if @is_length { units.foot } else { 100 })
  if @allows(to) or not @allows(from) { @apply_or_refuse(to) }
}

fn Model.follow(edit self, step: Step) {
  match step {
    :type_over(keys) => @text = keys.text
    :type_more(keys) => @text += keys.text
    :up => @nudge(1)
    :down => @nudge(-1)
    :away => {}
    :enter | :shift_enter | :move_on => @apply_or_refuse(@typed())
  }
}

fn perform(tab: BrowserTab, field: Str, step: Step) {
  match step {
    :type_over(keys) => tab.type(field, keys.text)
    :type_more(keys) => {
      tab.press("end")
      type_on(tab, keys.text)
    }
    :up | :down | :enter =>
      tab.press(if step == :up { "up" } else if step == :down { "down" } else { "enter" })
    :shift_enter => tab.press("shift+enter")
    :away => look_away(tab, field)
    :move_on => {
      tab.press("tab")
      tab.focus(field)
    }
  }
}

fn expect_model(is_length: Bool, steps: [Step]) {
  tab = open_tab("/")
  if not is_length { tab.click("Code") }
  field = if is_length { "House width" } else { "R-1 Village max coverage" }
  var model = Model { is_length, amounts: [if is_length { units.ft(30) } else { 30_00 }] }
  tab.focus(field)
  for step in steps {
    perform(tab, field, step)
    model.follow(step)
    expect tab.value(field) == model.text
    expect (tab.count(css(".toast")) > 0) == model.is_refused
    if is_length {
      expect tab.texts(css(".key small"))[0].starts_with("{units.feet(model.amount())} × ")
    } else {
      expect first_row(tab, "Lot coverage").contains("max {units.percent(model.amount())} |")
    }
  }

  // Each figure that was applied is one step to undo.
  tab.press("enter")
  model.follow(:enter)
  for amount in reverse model.amounts[..model.amounts.size - 1] {
    tab.click("Undo")
    expect tab.value(field) == model.written(amount)
  }

  expect tab.is_disabled("Undo")
}

test "whatever keys came before, what a field shows is kept, applied or refused" (
  is_length: Bool,
  steps: Steps,
) {
  set_time_limit(120s)
  expect_model(is_length, steps)
}

test "any one step in the middle of an entry leaves the field and the report as expected" {
  set_time_limit(120s)
  step = each(Step.up, :down, :away, :enter, :shift_enter, :move_on)
  expect_model(
    each(true, false),
    [Keys.half, :most, :feet, :blank].flat_map(keys => [
      Step.type_over(keys),
      step,
      :type_over(:first),
      :enter,
    ]),
  )
}

// Each name's panel, its field, and the part of the report that has it.
const names: List<(Text, Text, Text)> = [
  ("Plans", "Name of structure 1", ".key li:first-child b"),
  ("Code", "Name of district 1", ".sheet dl > div:nth-child(5) dd"),
  ("Text", "Title of Analysis", ".sheet section:nth-of-type(3) h2"),
]

test "a look at another tab in the middle of a name changes nothing" {
  (panel, field, in_report) = names[each(0..3)]
  (before, after) = each(("Old ", "mill"), (" ", "Old mill"))
  tab = open_tab("/")
  tab.click(panel)
  tab.type(field, before)
  look_away(tab, field)
  expect tab.value(field) == before
  type_on(tab, after)
  tab.press("enter")
  expect tab.texts(css(in_report))[0].trim_prefix("3 ") == "Old mill"
  expect tab.count(css(".toast")) == 0
  tab.click("Undo")
  expect tab.is_disabled("Undo")
}

test "a blank name is refused with a message" {
  (panel, field, _) = names[each(0..3)]
  tab = open_tab("/")
  tab.click(panel)
  name = tab.value(field)
  enter(tab, field, " ")
  expect tab.value(field) == name and tab.is_disabled("Undo")
  expect tab.has_text(css(".toast"), "{name} wasn't renamed. Enter a name that isn't blank.")
}
