import widgets/toasts
import ./entry_field { EntryField }

// A field for the name of a structure, a district or a section. It alone trims a name, and
// refuses a blank one.
pub view NameField(current: Str, on.rename: Text, ...input) {
  fn rename(typed: Str) {
    if not typed.is_blank() { return on.rename(typed.trim()) }
    toasts.show("{current} wasn't renamed. Enter a name that isn't blank.", kind: :error)
  }

  <EntryField shown={current} on.enter={rename(value)} class="title" .../>
}
