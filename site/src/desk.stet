// The open report, and every way to change it. Each change is saved at once, and can be undone.
import storage
import extra/undo
import widgets/toasts
import ./rules/attachment
import ./rules/cabinet { Cabinet }
import ./rules/facts { Facts }
import ./rules/figures
import ./rules/paragraph { Place }
import ./rules/readiness
import ./rules/report { Details, Report }
import ./rules/salvage
import ./rules/samples
import ./rules/soundness
import ./rules/survey
import ./rules/writing { Writing }

var history = undo.History<Cabinet>.new(max_steps: 100)

// This names the field that the last change was typed in, so a run of typing is one step to undo.
var typing_in = ""

live saved = storage.slot(
  "cabinet",
  samples.in_cabinet(),
  from_text: read_saved,
  area: :unsent,
  on.outside_change: forget_history(),
)

pub live cases = @saved.value
pub live report: Report = @cases.report().open()
pub live has_lost_finality = @cases.report().is_final and not @report.is_final
pub live site = @report.facts.site()
pub live now = figures.of(@site)
pub live flagged = readiness.flagged(@site, @report.writing)
pub live unwritten = readiness.blank_findings(@site, @report.writing)
pub live departures = survey.departures(@report.facts)
pub live attachments = attachment.all(@site.plans)
pub live left_to_do = @flagged.size + @unwritten.size + @departures.size + @attachments.size
pub live is_ready = readiness.is_ready(@report.facts, @report.writing)
pub live can_undo = @history.can_undo()
pub live can_redo = @history.can_redo()

// The claims about chapters and flags take it that the generated sections are there, and that no id
// or handle is shared. Some handlers edit these lists directly.
tested claim soundness.is_sound(@report.facts, @report.writing)

fn read_saved(text: Str) -> Cabinet? { salvage.read_cabinet(text) }

pub fn change(make_change: fn(edit Cabinet), field: Str = "") {
  before = copy @saved.value
  var after = copy before
  make_change(edit after)
  if after == before { return }

  if field.is_empty() or field != @typing_in { @history.record(before) }
  @typing_in = field
  @saved.set(after)
}

// Typing over a selection begins a new step, or Undo couldn't bring back what it replaced.
pub fn end_typing() { @typing_in = "" }

fn store_report(make_change: fn(edit Report), field: Str = "") {
  var changed = copy @report
  make_change(edit changed)
  if changed != @report { change(it => it.report() = changed.saved(), field: field) }
}

fn change_report(make_change: fn(edit Report), field: Str = "") {
  was_final = @report.is_final
  store_report(make_change, field: field)
  if was_final and not @report.is_final {
    toasts.show("The report has changed, so it's a draft again.")
  }
}

pub fn set_final(is_final: Bool) {
  store_report(it => if is_final { it.mark_final() } else { it.reopen() })
}

pub fn revise(make_change: fn(edit Facts), field: Str = "") {
  var facts = copy @report.facts
  make_change(edit facts)
  change_report(it => it.revise(facts), field: field)
}

pub fn rewrite(make_change: fn(edit Writing), field: Str = "") {
  var writing = copy @report.writing
  make_change(edit writing)
  change_report(it => it.rewrite(writing), field: field)
}

pub fn write(id: Int, text: Str) {
  rewrite(it => it.write(id, text, @site), field: "paragraph {id}")
}

// Returns the new paragraph's id.
pub fn add_paragraph(place: Place) -> Int {
  var id = 0
  rewrite(it => id = it.add(place))
  id
}

pub fn describe(make_change: fn(edit Details), field: Str) {
  var details = copy @report.details
  make_change(edit details)
  change_report(it => it.describe(details), field: field)
}

// Looking at another case isn't a step to undo.
pub fn open_case(position: Size) { show(Cabinet { ..@cases, open: position }) }

pub fn step_back() {
  var cabinet = copy @saved.value
  if @history.undo(edit cabinet) { show(cabinet.open_at_change(@cases)) }
}

pub fn step_forward() {
  var cabinet = copy @saved.value
  if @history.redo(edit cabinet) { show(cabinet.open_at_change(@cases)) }
}

fn show(cabinet: Cabinet) {
  @typing_in = ""
  @saved.set(cabinet)
}

// Undo would otherwise erase what another tab has saved.
fn forget_history() {
  @history.clear()
  @typing_in = ""
}
