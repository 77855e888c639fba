import ../desk
import ./case_file { CaseFile }

pub view CasePanel() {
  details = desk.report.details

  <section class="group">
    <h2>"Title block"</h2>
    <label>
      "Address"
      <input value={details.address} on.input={desk.describe(it => it.address = value, "address")}/>
    </label>
    <label>
      "Project"
      <input value={details.project} on.input={desk.describe(it => it.project = value, "project")}/>
    </label>
    <label>
      "Applicant"
      <input
        value={details.applicant}
        on.input={desk.describe(it => it.applicant = value, "applicant")}
      />
    </label>
    <label>
      "Case number"
      <input value={details.number} on.input={desk.describe(it => it.number = value, "number")}/>
    </label>
    <label>
      "Prepared by"
      <input value={details.planner} on.input={desk.describe(it => it.planner = value, "planner")}/>
    </label>
    <label>
      "Hearing"
      <input
        type="date"
        value={details.hearing}
        on.change={desk.describe(it => it.hearing = value, "hearing")}
      />
    </label>
  </section>
  <CaseFile/>
}
