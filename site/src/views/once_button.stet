// A button that takes its own row away. The second half of a double click would land on the row
// that moves up in its place, so that's ignored.
pub view OnceButton(on.press, children: view(), ...button) {
  <button on.click={if event.click_count <= 1 { on.press() }} ...>
    children()
  </button>
}
