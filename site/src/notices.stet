// What the planner has to know about the way her saved cases opened.
import browser
import icons { Icon }
import widgets/dialog
import ./desk

fn download() {
  Files.download(File([desk.cases.unread.join("\n\n")], "Cases that couldn't be read.txt"))
}

action discard() {
  skip if running

  asked_about = copy desk.cases.unread
  is_sure = await dialog.confirm(
    "Discard the text that couldn't be read?",
    accept: "Discard",
    is_destructive: true,
  )

  // Another case may have turned out damaged while the question was up.
  if is_sure and desk.cases.unread == asked_about { desk.change(it => it.unread.clear()) }
}

pub view Notices() {
  if not desk.cases.unread.is_empty() {
    <div class="notice alert warning" role="alert">
      <span>
        "{desk.cases.unread.size.with_noun("case", "cases")} couldn't be read. "
        "This browser keeps the text until you discard it."
      </span>
      <button class="small" on.click={download()}>
        <Icon name={icons.download}/>"Download the text"
      </button>
      <button class="ghost small" on.click={discard()}>"Discard the text"</button>
    </div>
  }
  if desk.has_lost_finality {
    <p class="notice alert warning" role="alert">
      "This case was saved as final but isn't ready, so it has opened as a draft. Review lists what's left to do."
    </p>
  }
}
