// A field whose text takes effect only once the entry is finished.
import browser

// An entry ends at Enter, or when the focus moves on within the page. Until then it's in `draft`.
// The browser's `change` can't stand for that, since it also comes at a look at another tab, and
// doesn't come for the text that the field had before the page last wrote in it.
//
// If there's a `nudge`, it takes over the up and down arrows. It gets the text and 1 or -1, and
// returns whether it has ended the entry.
pub view EntryField(
  shown: Str,
  on.enter: Text,
  nudge: (later nonblocking fn(Str, Int) -> Bool)? = none,
  ...input,
) {
  var draft: Text? = none

  task give_way_to_a_new_value {
    restart on shown

    @draft = none
  }

  fn finish(typed: Str) {
    @draft = none
    if typed != shown { on.enter(typed) }
  }

  fn press_arrow(key: KeyEvent, typed: Str, direction: Int) {
    ends_entry = nudge else return
    key.prevent_default()
    if ends_entry(typed, direction) { @draft = none }
  }

  <input
    value={@draft else shown}
    on.input={@draft = value}
    on.keydown={if event.key == "Enter" { finish(value) }}
    on.keydown.up={press_arrow(event, value, 1)}
    on.keydown.down={press_arrow(event, value, -1)}
    on.blur={if not is_still_focused(event.handle) { finish(value) }}
    ...
  />
}

// When the whole window loses the focus, the field is blurred but stays the page's active element.
fn is_still_focused(blur: EventHandle) -> Bool {
  browser.event_of(blur)?.target_element == document.active_element
}
