import widgets/toasts
import ../navigation
import ../rules/entry
import ../rules/units
import ./entry_field { EntryField }

// An arrow key moves an amount by `step`. A phone's decimal pad has no marks or letters.
pub table Unit | symbol: Str | most: Int         | step: Int  | keyboard: Str {
  feet         | "ft"        | units.longest     | units.foot | "text"
  percent      | "%"         | units.whole_share | 100        | "decimal"
}

fn Unit.read(self, typed: Str) -> Int? {
  if self == :feet { entry.read_length(typed) } else { entry.read_number(typed) }
}

fn Unit.write(self, amount: Int) -> Text {
  if self == :feet { entry.write_length(amount) } else { entry.write_number(amount) }
}

fn Unit.advice(self, least: Int) -> Text {
  number = "a number from {@write(least)} to {@write(@most)}, with at most two decimals"
  if self == :feet { "{number}, or feet and whole inches, such as 18'-6\"" } else { number }
}

// A field for a length or a share. An entry that's too fine is refused, and never rounded. `owner`
// tells a screen reader whose measurement it is.
pub view AmountField(
  owner: Str,
  label: Str,
  amount: Int,
  on.set: Int,
  least: Int = 0,
  unit: Unit = :feet,
) {
  var draft: Text? = none
  live shown = unit.write(amount)

  fn refuse() {
    @draft = none
    toasts.show(
      "{owner} {label.lower_ascii()} wasn't changed. Enter {unit.advice(least)}.",
      kind: :error,
    )
  }

  fn set(typed: Str) {
    entered = unit.read(typed) else return refuse()
    if least <= entered <= unit.most { on.set(entered) } else { refuse() }
  }

  fn nudge(typed: Str, step: Int) {
    is_untouched = typed.is_blank() or typed == @shown
    from = if is_untouched { amount } else { unit.read(typed) else return refuse() }
    if least - step <= from <= unit.most - step {
      @draft = none
      on.set(from + step)
    } else if from < least or from > unit.most {
      refuse()
    }
  }

  <label>
    {label}
    <span class="input">
      <EntryField
        shown={@shown}
        draft={edit @draft}
        on.enter={set(value)}
        inputmode={unit.keyboard}
        autocomplete="off"
        autocorrect="off"
        autocapitalize="off"
        spellcheck="false"
        aria-label="{owner} {label.lower_ascii()}"
        on.focus={navigation.reveal_drawing()}
        on.keydown.up.prevent={nudge(value, unit.step)}
        on.keydown.down.prevent={nudge(value, -unit.step)}
      />
      if not @shown.has('\'') { <span class="muted">{unit.symbol}</span> }
    </span>
  </label>
}
