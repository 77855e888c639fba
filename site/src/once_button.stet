// Ignores the second half of a double click. It's for a button that stays where it is, and would
// then act on something else, such as the next set of plans.
pub view OnceButton(on.press, children: view(), ...button) {
  <button on.click={if event.click_count <= 1 { on.press() }} ...>
    children()
  </button>
}
