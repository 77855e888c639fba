import ../rules/figures { Figures }
import ../rules/prose

// Draws a paragraph with each reference replaced by its figure.
pub view Prose(text: Str, now: Figures) {
  for at, piece in prose.parse(text) key at {
    match piece {
      :words(words) | :typed(words, _) => "{words}"
      :at_sign => "@"
      :reference(name) => match now.get(name) {
        some(figure) => <span class="cited" title={figure.label}>{figure.value.text}</span>
        none => <mark>"[no figure @{name}]"</mark>
      }
    }
  }
}
