// Says that a structure differs from its survey, on its card and in Review.
import ../rules/facts { letter }
import ../rules/revision
import ../rules/survey { Departure }

pub view SurveyFlag(departure: Departure) {
  <div class="flag">
    <div>
      <p>"This differs from its survey in plans {letter(departure.surveyed_in)}."</p>
      <ul>
        for change in revision.measurement_changes(departure.surveyed, departure.entered) {
          <li>{change}</li>
        }
      </ul>
    </div>
  </div>
}
