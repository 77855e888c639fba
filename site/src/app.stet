import widgets/dialog
import widgets/shortcuts { Command }
import widgets/toasts
import widgets/tooltips
import ./desk
import ./notices { Notices }
import ./top_bar { TopBar }
import ./workspace { Workspace }

type Shortcut = undo | redo

const commands = [
  Command { id: Shortcut.undo, label: "Undo", keys: "mod+z" },
  Command { id: Shortcut.redo, label: "Redo", keys: "mod+shift+z" },
]

view Page() {
  var listener = shortcuts.Listener()

  fn press(key: KeyEvent) {
    match @listener.press(key, commands) else return {
      :undo => desk.step_back()
      :redo => desk.step_forward()
    }
  }

  <div
    class="page"
    on.keydown={press(event)}
    on.beforeinput={if event.selection is some((from, to)) and from < to { desk.end_typing() }}
  >
    <TopBar/>
    <Notices/>
    <Workspace/>
    <dialog.ConfirmDialog/>
    <toasts.ToastList/>
    <tooltips.Tooltips/>
  </div>
}
