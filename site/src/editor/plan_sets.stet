// Choosing which set of plans the report rests on.
import icons { Icon }
import ../desk
import ../navigation
import ../once_button { OnceButton }
import ../rules/facts { letter }
import ../rules/revision

fn put_in_force(at: Size) { desk.revise(it => it.in_force = at) }

fn start_revision() {
  desk.revise(it => it.add_plan_set())
  navigation.show(:plans)
  Window.focus("plans-note")
}

pub view PlanSets() {
  (count, in_force) = (desk.report.facts.plan_sets.size, desk.report.facts.in_force)

  <div class="plan-sets">
    <span class="caption">"Plans in force"</span>
    <div class="segmented" role="group" aria-label="Plans in force">
      for at in 0..count {
        <button
          aria-label="Plans {letter(at)}"
          aria-pressed={at == in_force}
          on.click={put_in_force(at)}
        >
          {letter(at)}
        </button>
      }
    </div>
    <OnceButton class="new-revision ghost small" on.press={start_revision()}>
      <Icon name={icons.plus}/>"New revision"
    </OnceButton>
  </div>
  if in_force + 1 < count { <LaterPlans at={in_force + 1}/> }
}

view LaterPlans(at: Size) {
  <div class="later">
    <p>
      <b>"Revised plans {letter(at)} are on file. "</b>
      <span>"{revision.consequences(desk.report, at).join(". ")}."</span>
    </p>
    <OnceButton class="apply small" on.press={put_in_force(at)}>
      "Apply plans {letter(at)}"
    </OnceButton>
  </div>
}

pub view PlansNote() {
  (sets, at) = (desk.report.facts.plan_sets, desk.report.facts.in_force)

  <section class="group">
    <header>
      <h2>"Plans {letter(at)}"</h2>
      <input
        id="plans-note"
        aria-label="Note on these plans"
        placeholder="What did the applicant change, and why?"
        value={sets[at].note}
        on.input={desk.revise(it => it.plan_sets[at].note = value, field: "note")}
      />
      if at > 0 and at == sets.size - 1 {
        <OnceButton class="ghost small" on.press={desk.revise(it => it.withdraw_latest())}>
          "Withdraw"
        </OnceButton>
      }
    </header>
  </section>
}
