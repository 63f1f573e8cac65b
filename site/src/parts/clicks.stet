// The first press of a double click can put something else under the pointer, such as the next
// row's button. Stet drops the second click if that's another element, but not if a row has just
// been given new contents, and it drops no press.
pub fn is_second_press(event: PointerEvent) -> Bool { event.click_count > 1 }

// Use this for any button that acts on its row at once, so that a double click acts on just one.
pub view RowButton(on.press, children: view(), ...button) {
  <button type="button" on.click={if not is_second_press(event) { on.press() }} ...>
    children()
  </button>
}
