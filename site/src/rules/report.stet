// One case's staff report, and whether it's final.
import json { Json }
import time
import ./attachment
import ./facts { Facts }
import ./figures
import ./readiness { has_every_finding, has_no_flag, is_ready }
import ./soundness
import ./survey
import ./writing { Writing }

pub data Details is Json {
  number: Text = "",
  address: Text = "",
  applicant: Text = "",
  project: Text = "",
  planner: Text = "",
  hearing: time.Date? = none,
}

pub fn Details.title(self) -> Str {
  if @address.is_blank() { "Untitled case" } else { @address }
}

pub type Report {
  pub readonly details: Details,
  pub readonly facts: Facts,
  pub readonly writing: Writing,
  pub readonly is_final: Bool = false,
} where not is_final or is_ready(facts, writing)
  // New work never reaches the board as something that stood there all along.
  claim if @is_final { survey.is_kept_to(@facts) }
  // Nor does a part of the house reach it under a shed's limits.
  claim if @is_final { attachment.are_detached(@facts.site().plans) }

// A report as it's kept in the browser or in a file. It may say that it's final and not be ready,
// since it may have been edited by hand, or saved under other rules.
pub data SavedCase { details: Details, facts: Facts, writing: Writing, is_final: Bool = false }

pub SavedCase is Json { is_saved = true }

pub fn SavedCase.is_sound(self) -> Bool { soundness.is_sound(@facts, @writing) }

pub fn SavedCase.open(self) -> Report {
  claim result.is_final == (@is_final and is_ready(@facts, @writing))
  claim identical(result.saved(), SavedCase { ..self, is_final: result.is_final })

  var report = Report(@details, @facts, @writing)
  if @is_final { report.mark_final() }
  report
}

pub fn Report.saved(self) -> SavedCase {
  SavedCase { details: @details, facts: @facts, writing: @writing, is_final: @is_final }
}

pub fn Report.new(details: Details, facts: Facts, writing: Writing) -> Report {
  Report { details, facts, writing }
}

pub fn Report.mark_final(edit self) {
  spec site = old @facts.site()
  claim @is_final
    == (has_every_finding(site, @writing)
      and has_no_flag(site, @writing)
      and survey.is_kept_to(@facts)
      and attachment.are_detached(site.plans))
  claim identical(self, Report { ..old self, is_final: @is_final })

  @is_final = is_ready(@facts, @writing)
}

pub fn Report.reopen(edit self) { @is_final = false }

// This and the two below return a final report to draft, if they change anything.
pub fn Report.revise(edit self, facts: Facts) {
  claim @writing.only_watches_more(old @writing, old @facts.site()) and @facts == facts
  claim @is_final == (old @is_final and facts == old @facts)

  // This holds even of findings that were saved before they watched the new work.
  claim if facts != old @facts { @writing.watches_breaches(old @facts.site()) }

  // So does this. A revision that changes any figure flags each typed-out measurement, unless its
  // paragraph was flagged already.
  spec before = figures.of(old @facts.site())
  spec after = figures.of(facts.site())
  claim every name: Text {
    every it in @writing.paragraphs {
      if it.has_typed_measurement() and before.get(name)?.value != after.get(name)?.value {
        it.is_stale(before) or it.is_stale(after)
      }
    }
  }

  if facts == @facts { return }
  @is_final = false
  @writing.catch_up(@facts.site())
  @facts = facts
}

pub fn Report.rewrite(edit self, writing: Writing) {
  claim identical(@facts, old @facts) and @writing == writing
  claim @is_final == (old @is_final and writing == old @writing)

  if writing == @writing { return }
  @is_final = false
  @writing = writing
}

pub fn Report.describe(edit self, details: Details) {
  claim identical(self, Report { ..old self, details: @details, is_final: @is_final })
    and @details == details
  claim @is_final == (old @is_final and details == old @details)

  if details == @details { return }
  @is_final = false
  @details = details
}
