import icons { Icon }
import ./desk

pub view TopBar() {
  <header class="top-bar dark">
    <span class="name">
      <Icon name={icons.land_plot}/><span class="wide-only">"Variance Report Editor"</span>
    </span>
    <div class="tools">
      <button
        class="ghost icon"
        aria-label="Undo"
        data-tip="Undo"
        disabled={not desk.can_undo}
        on.click={desk.step_back()}
      >
        <Icon name={icons.undo_2}/>
      </button>
      <button
        class="ghost icon"
        aria-label="Redo"
        data-tip="Redo"
        disabled={not desk.can_redo}
        on.click={desk.step_forward()}
      >
        <Icon name={icons.redo_2}/>
      </button>
      <button
        class="ghost icon"
        aria-label="Print"
        data-tip="Print, or save as a PDF"
        on.click={Window.print()}
      >
        <Icon name={icons.printer}/>
      </button>
    </div>
  </header>
}
