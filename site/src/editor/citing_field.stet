// A paragraph's text field, in which "@" offers the figures to cite.
import text_search
import widgets/combobox
import ../desk
import ../navigation
import ../rules/figures { Figure }
import ../rules/paragraph { Paragraph }
import ../rules/prose

fn figures_matching(word: Str) -> List<Figure> {
  found = desk.now.values()
    .filter(it => text_search.contains("{it.name} {it.label} {it.value.text}", word))
  found.sorted_by(it => (it.name != word, not it.name.starts_with(word)))
}

// Returns the reference that's being typed. The report's own rule says which @ begins one.
fn mention_at(text: Str, caret: Int) -> combobox.Word? {
  sign = try text.first_bytes(caret).find_last('@')
  typed = try combobox.word_at(text[sign..], caret - sign, "@")
  if text[sign..].starts_with("@@") or not prose.can_cite_after(text[..sign]) { return none }
  combobox.Word { ..typed, before: text[..sign] }
}

// The caret is in the middle of a figure's name, so there's nothing to complete.
fn is_within_a_reference(typed: combobox.Word) -> Bool {
  prose.parse("@{typed.word}{typed.after}")[0] is :reference(name)
    and name.size > typed.word.size
    and desk.now.has(name)
}

pub view CitingField(paragraph: Paragraph, label: Str, placeholder: Str) {
  var caret = 0
  live mention = mention_at(paragraph.text, @caret)
  live offered = if @mention is some(typed) and not is_within_a_reference(typed) {
    figures_matching(typed.word)
  } else {
    []
  }

  live list = combobox.choices(@offered, mode: :in_text, on.pick: cite(value))

  fn cite(figure: Figure) {
    typed = copy (@mention else return)
    start = "{typed.before}@{figure.name}"
    desk.write(paragraph.id, "{start}{prose.after_reference(typed.after)}")
    Window.place_caret("field-{paragraph.id}", start)
  }

  <div class="citing">
    <Highlights text={paragraph.text}/>
    <textarea
      id="field-{paragraph.id}"
      rows="1"
      aria-label={label}
      placeholder={placeholder}
      value={paragraph.text}
      aria-autocomplete="list"
      aria-controls={@list.id}
      aria-activedescendant={@list.active_id}
      on.input={
        desk.write(paragraph.id, value)
        @caret = event.selection?.1 else 0
        @list.start_over()
      }
      on.keydown={_ = @list.press(event)}
      on.focus={navigation.follow(paragraph.id)}
      on.blur={@list.close()}
    ></textarea>
    <combobox.Listbox list={@list} popup_class="figure-list" popup_label="Figures">
      view row(figure) {
        <span class="offer">
          <span>"{figure.label} "<small class="muted">"@{figure.name} "</small></span>
          <b>{figure.value.text}</b>
        </span>
      }
    </combobox.Listbox>
  </div>
}

// A textarea can't color its own words, so an unseen copy of them lies behind it.
view Highlights(text: Str) {
  <div class="highlights" aria-hidden="true">
    for at, piece in prose.parse(text) key at {
      match piece {
        :words(words) => "{words}"
        :at_sign => "@@"
        :reference(name) => <mark class.broken={not desk.now.has(name)}>"@{name}"</mark>
        :typed(written, _) => <mark class="typed">{written}</mark>
      }
    }
  </div>
}
