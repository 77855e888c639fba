// Mark final and Reopen.
import ./desk
import ./once_button { OnceButton }

// These are two buttons, so a press that begins on one can't end as the other. The press itself may
// make the report a draft, by ending a half-made entry.
pub view Finality() {
  if desk.report.is_final {
    <FinalityButton makes_final={false}>"Reopen"</FinalityButton>
  } else {
    <FinalityButton makes_final={true}>"Mark final"</FinalityButton>
  }
}

// Each button takes the other's place, so Stet would ignore any tap on it for half a second.
// `data-allow-double-press` turns that off, and OnceButton ignores just the second half of a double
// click, which would take back the first.
view FinalityButton(makes_final: Bool, children: view()) {
  fn press() {
    desk.set_final(makes_final)

    // This button has now gone, and the keyboard would be left nowhere. The other has the same id.
    Window.focus("finality")
  }

  <OnceButton
    id="finality"
    class.primary={makes_final}
    disabled={makes_final and not desk.is_ready}
    data-allow-double-press=""
    on.press={press()}
  >
    children()
  </OnceButton>
}
