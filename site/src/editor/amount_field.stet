import widgets/toasts
import ../navigation
import ../rules/entry
import ../rules/units
import ./entry_field { EntryField }

// An arrow key moves an amount by `step`. `other_forms` ends the advice on what can be typed.
pub data Unit {
  symbol: Text,
  most: Int,
  step: Int,
  keyboard: Text,
  read: fn(Str) -> Int?,
  write: fn(Int) -> Text,
  other_forms: Text = "",
}

// A phone's decimal pad has no marks or letters, so a length needs its full keyboard.
const feet = Unit {
  symbol: "ft",
  most: units.longest,
  step: units.foot,
  keyboard: "text",
  read: entry.read_length,
  write: entry.write_length,
  other_forms: `, or feet and whole inches, such as 18'-6"`,
}

pub const percent = Unit {
  symbol: "%",
  most: units.whole_share,
  step: 100,
  keyboard: "decimal",
  read: entry.read_number,
  write: entry.write_number,
}

fn Unit.advice(self, least: Int) -> Text {
  "a number from {@write(least)} to {@write(@most)}, with at most two decimals{@other_forms}"
}

// A field for a length or a share. An entry that's too fine is refused, and never rounded. `owner`
// tells a screen reader whose measurement it is.
pub view AmountField(
  owner: Str,
  label: Str,
  amount: Int,
  on.set: Int,
  least: Int = 0,
  unit: Unit = feet,
) {
  live shown = unit.write(amount)

  fn is_good(figure: Int?) -> Bool { figure is some(it) and least <= it <= unit.most }

  fn set(entered: Int?) {
    if entered is some(figure) and is_good(figure) { return on.set(figure) }
    toasts.show(
      "{owner} {label.lower_ascii()} wasn't changed. Enter {unit.advice(least)}.",
      kind: :error,
    )
  }

  // An arrow key enters the figure that's one step from what's typed. But if that would take a good
  // figure out of range, it does nothing, and the entry goes on.
  fn nudge(typed: Str, direction: Int) -> Bool {
    is_untouched = typed.is_blank() or typed == @shown
    from = if is_untouched { some(amount) } else { unit.read(typed) }
    to = from?.checked_add(direction * unit.step)
    if is_good(from) and not is_good(to) { return false }
    set(to)
    true
  }

  <label>
    {label}
    <span class="input">
      <EntryField
        shown={@shown}
        on.enter={set(unit.read(value))}
        nudge={nudge}
        inputmode={unit.keyboard}
        autocomplete="off"
        autocorrect="off"
        autocapitalize="off"
        spellcheck="false"
        aria-label="{owner} {label.lower_ascii()}"
        on.focus={navigation.reveal_drawing()}
      />
      if not @shown.has('\'') { <span class="muted">{unit.symbol}</span> }
    </span>
  </label>
}
