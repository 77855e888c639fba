// The editor beside the report. A narrow screen shows one at a time, and paper only the report.
import extra/panes/divider { Divider }
import ./desk
import ./editor/editor { Editor }
import ./navigation
import ./preview/sheet { Sheet }

const narrowest = 420
const widest = 800

pub view Workspace() {
  var width = 500
  var width_when_grabbed = 0

  <main class.shows-report={navigation.shows_report}>
    <div class="editor" style.flex-basis="{@width}px"><Editor/></div>
    <Divider
      class="divider"
      label="Editor"
      size={@width}
      least={narrowest}
      most={widest}
      on.grab={@width_when_grabbed = @width}
      on.move={@width = (@width_when_grabbed + value).clamp(narrowest, widest)}
    />
    <div class="preview"><Sheet report={desk.report}/></div>
    <div class="switch segmented" role="group" aria-label="Show">
      <button
        aria-pressed={not navigation.shows_report}
        on.click={navigation.show(navigation.panel)}
      >
        "Edit"
      </button>
      <button aria-pressed={navigation.shows_report} on.click={navigation.show_report()}>
        "Preview"
      </button>
    </div>
  </main>
}
