// Taking a case out of the browser, and bringing one in.
import browser
import icons { Icon }
import uploads
import widgets/dialog
import widgets/toasts
import ../desk
import ../rules/cabinet

fn download() {
  Files.download(File([cabinet.write_file(desk.report)], "{desk.report.details.title()}.json"))
}

action open_file(file: File) {
  queue if running

  text = await Files.read_text(file) else ""
  match cabinet.read_file(text) {
    some(report) => {
      desk.change(it => it.add(report))
      toasts.show("{report.details.title()} was added to your cases.")
    }
    none => toasts.show("That isn't a case file from this editor.", kind: :error)
  }
}

action delete_case() {
  skip if running

  asked_about = copy desk.report
  is_sure = await dialog.confirm(
    "Delete {asked_about.details.title()}?",
    accept: "Delete",
    is_destructive: true,
  )

  // Another tab may have opened a different case while the question was up.
  if is_sure and desk.report == asked_about { desk.change(it => it.remove_open()) }
}

pub view CaseFile() {
  <section class="group">
    <h2>"Case file"</h2>
    <p class="hint">
      "Cases are saved as you work, but only in this browser. Download one to keep it or to pass it on."
    </p>
    <div class="row">
      <button on.click={download()}><Icon name={icons.download}/>"Download"</button>
      <uploads.FileButton accept=".json" on.files={for file in value { open_file(file) }}>
        <Icon name={icons.folder_open}/>"Open a file"
      </uploads.FileButton>
      <button class="ghost danger end" on.click={delete_case()}>"Delete case"</button>
    </div>
  </section>
}
