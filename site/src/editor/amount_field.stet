import widgets/toasts
import ../navigation
import ../rules/units

type Amount = Decimal(2)

fn plain(hundredths: Int) -> Text { units.number(hundredths).replace(",", "") }

// A field for a length or a share. An entry finer than a hundredth is refused, and never rounded.
// `owner` tells a screen reader whose measurement it is.
pub view AmountField(
  owner: Str,
  label: Str,
  amount: Int,
  on.set: Int,
  least: Int = 0,
  most: Int = units.longest / units.hundredth,
  unit: Str = "ft",
  hundredth: Int = units.hundredth,
) {
  fn set(typed: Str) {
    if Amount.read(typed.trim()) is some(entry) and least <= entry.units <= most {
      return on.set(entry.units * hundredth)
    }

    range = "from {plain(least)} to {plain(most)}"
    toasts.show(
      "{owner} {label.lower_ascii()} wasn't changed. Enter a number {range}, with at most two decimals.",
      kind: :error,
    )
  }

  fn nudge(typed: Str, step: Int) {
    from = (Amount.read(typed.trim())?.units else amount / hundredth).clamp(least, most)
    if least <= from + step <= most { on.set((from + step) * hundredth) }
  }

  <label>
    {label}
    <span class="input">
      <input
        inputmode="decimal"
        autocomplete="off"
        aria-label="{owner} {label.lower_ascii()}"
        value={plain(amount / hundredth)}
        on.focus={navigation.reveal_drawing()}
        on.change={set(value)}
        on.keydown.up.prevent={nudge(value, 100)}
        on.keydown.down.prevent={nudge(value, -100)}
      />
      <span class="muted">{unit}</span>
    </span>
  </label>
}
