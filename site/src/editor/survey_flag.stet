// Asks why a structure differs from its survey, on its card and in Review.
import ../desk
import ../rules/facts { letter }
import ../rules/revision
import ../rules/survey { Departure }

pub view SurveyFlag(departure: Departure) {
  entered = departure.entered

  <div class="flag">
    <div>
      <p>"This differs from its survey in plans {letter(departure.surveyed_in)}."</p>
      <ul>
        for change in revision.survey_changes(departure.surveyed, departure.entered) {
          <li>{change}</li>
        }
      </ul>
    </div>
    <div class="answers">
      <button
        class="small"
        aria-label="Survey corrected: {entered.name}"
        on.click={desk.revise(it => survey.correct(edit it, entered))}
      >
        "Survey corrected"
      </button>
      if entered.status == :kept {
        <button
          class="small"
          aria-label="Proposed work: {entered.name}"
          on.click={desk.revise(it => survey.propose(edit it, departure))}
        >
          "Proposed work"
        </button>
      }
    </div>
  </div>
}
