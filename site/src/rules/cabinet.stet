// Everything that's kept in the browser.
import json { Json }
import ./facts { Facts, PlanSet }
import ./plans { Lot, Plans }
import ./report { Details, Report, SavedCase }
import ./units { ft }
import ./writing { Writing, analysis, recommendation }

// `unread` has the text of each case that couldn't be read, until the planner discards it.
pub data Cabinet { reports: List<SavedCase>, open: Size, unread: List<Text> = [] }
  where open < reports.size

pub Cabinet is Json { is_saved = true }

pub fn Cabinet.report(self) -> edit SavedCase { @reports[@open] }

pub fn Cabinet.add(edit self, report: SavedCase) {
  @reports.push(report)
  @open = @reports.size - 1
}

// A new case takes its code and its planner from the one that's open.
pub fn Cabinet.add_blank(edit self) {
  plans = Plans { lot: Lot { width: ft(60), depth: ft(100) }, structures: [] }
  facts = Facts {
    ..@report().facts,
    plan_sets: [PlanSet { note: "As first filed", plans }],
    in_force: 0,
  }

  var writing = Writing()
  for place in [analysis, recommendation] { _ = writing.add(place) }
  @add(SavedCase { details: Details { planner: @report().details.planner }, facts, writing })
}

// A blank case takes the place of the last one.
pub fn Cabinet.remove_open(edit self) {
  position = @open
  if @reports.size == 1 { @add_blank() }
  @open = max(0, position - 1)
  _ = @reports.remove(position)
}

// Undo and Redo never change a case out of sight.
pub fn Cabinet.open_at_change(self, before: Cabinet) -> Cabinet {
  claim identical(result.reports, @reports)
  claim if @reports.size == before.reports.size and @reports != before.reports {
    @reports[result.open] != before.reports[result.open]
  }

  if @reports.size != before.reports.size { return self }
  for at, report in @reports {
    if report != before.reports[at] { return Cabinet { ..self, open: at } }
  }

  self
}

pub fn write_file(report: Report) -> Text { json.encode(report.saved()) }

// A file may have been edited by hand, so this refuses one that the editor couldn't have written.
pub fn read_file(text: Str) -> SavedCase? {
  report = try json.try_decode<SavedCase>(text)
  if report.is_sound() { report } else { none }
}
