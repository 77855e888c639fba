import icons { Icon }
import ./case_menu { CaseMenu }
import ./desk
import ./navigation
import ./once_button { OnceButton }

pub view TopBar() {
  <header class="top-bar dark">
    <span class="name">
      <Icon name={icons.land_plot}/><span class="wide-only">"Variance Report Editor"</span>
    </span>
    <CaseMenu/>
    <div class="tools">
      <button
        class="ghost icon"
        aria-label="Undo"
        data-tip="Undo"
        disabled={not desk.can_undo}
        on.click={desk.step_back()}
      >
        <Icon name={icons.undo_2}/>
      </button>
      <button
        class="ghost icon"
        aria-label="Redo"
        data-tip="Redo"
        disabled={not desk.can_redo}
        on.click={desk.step_forward()}
      >
        <Icon name={icons.redo_2}/>
      </button>
      <button
        class="ghost icon"
        aria-label="Print"
        data-tip="Print, or save as a PDF"
        on.click={Window.print()}
      >
        <Icon name={icons.printer}/>
      </button>
      <Finality/>
    </div>
  </header>
}

view Finality() {
  if desk.left_to_do > 0 {
    <button class="ghost to-do" on.click={navigation.show(:review)}>
      <Icon name={icons.flag}/>"{desk.left_to_do} to do"
    </button>
  }

  // These are two buttons, so a press that begins on one can't end as the other. The press itself
  // may make the report a draft, by ending a half-made entry.
  if desk.report.is_final {
    <FinalityButton makes_final={false}>"Reopen"</FinalityButton>
  } else {
    <FinalityButton makes_final={true}>"Mark final"</FinalityButton>
  }
}

view FinalityButton(makes_final: Bool, children: view()) {
  fn press() {
    desk.set_final(makes_final)
    Window.focus("finality")
  }

  <OnceButton
    id="finality"
    class.primary={makes_final}
    disabled={makes_final and not desk.is_ready}
    data-allow-double-press=""
    on.press={press()}
  >
    children()
  </OnceButton>
}
