import icons { Icon }
import ./case_menu { CaseMenu }
import ./desk
import ./finality { Finality }
import ./navigation

pub view TopBar() {
  <header class="top-bar dark">
    <span class="name">
      <Icon name={icons.land_plot}/><span class="wide-only">"Variance Report Editor"</span>
    </span>
    <CaseMenu/>
    <div class="tools">
      <button
        class="ghost icon"
        aria-label="Undo"
        data-tip="Undo"
        disabled={not desk.can_undo}
        on.click={desk.step_back()}
      >
        <Icon name={icons.undo_2}/>
      </button>
      <button
        class="ghost icon"
        aria-label="Redo"
        data-tip="Redo"
        disabled={not desk.can_redo}
        on.click={desk.step_forward()}
      >
        <Icon name={icons.redo_2}/>
      </button>
      <button
        class="ghost icon"
        aria-label="Print"
        data-tip="Print, or save as a PDF"
        on.click={Window.print()}
      >
        <Icon name={icons.printer}/>
      </button>
      <LeftToDo/>
      <Finality/>
    </div>
  </header>
}

view LeftToDo() {
  if desk.left_to_do > 0 {
    <button class="ghost to-do" on.click={navigation.show(:review)}>
      <Icon name={icons.flag}/>"{desk.left_to_do} to do"
    </button>
  }
}
