// The editor beside the report. A narrow screen shows one at a time, and paper only the report.
import extra/panes/divider { Divider }
import ./desk
import ./editor/editor { Editor }
import ./preview/sheet { Sheet }

const narrowest = 420
const widest = 800

pub view Workspace() {
  var width = 540
  var width_when_grabbed = 0
  var shows_report = false

  <main class.shows-report={@shows_report}>
    <div class="editor" style.flex-basis="{@width}px"><Editor/></div>
    <Divider
      class="divider"
      label="Editor"
      size={@width}
      least={narrowest}
      most={widest}
      on.grab={@width_when_grabbed = @width}
      on.move={@width = (@width_when_grabbed + value).clamp(narrowest, widest)}
    />
    <div class="preview"><Sheet report={desk.report}/></div>
    <div class="switch segmented" role="group" aria-label="Show">
      <button aria-pressed={not @shows_report} on.click={@shows_report = false}>"Edit"</button>
      <button aria-pressed={@shows_report} on.click={@shows_report = true}>"Preview"</button>
    </div>
  </main>
}
