// A field whose text takes effect only once the entry is finished.
import browser

// An entry ends at Enter, or when the focus moves on within the page. Until then it's in `draft`.
// The browser's `change` can't stand for that, since it also comes at a look at another tab, and
// doesn't come for the text that the field had before the page last wrote in it.
pub view EntryField(shown: Str, edit draft: Text?, on.enter: Text, ...input) {
  task drop_draft {
    restart on shown

    @draft = none
  }

  fn finish(typed: Str) {
    @draft = none
    if typed != shown { on.enter(typed) }
  }

  <input
    value={@draft else shown}
    on.input={@draft = value}
    on.keydown={if event.key == "Enter" { finish(value) }}
    on.blur={if not is_still_focused(event.handle) { finish(value) }}
    ...
  />
}

// When the whole window loses the focus, the field is blurred but stays the page's active element.
fn is_still_focused(blur: EventHandle) -> Bool {
  browser.event_of(blur)?.target_element == document.active_element
}
