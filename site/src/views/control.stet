// A button that stays where it is when it has nothing to do. It isn't `disabled`, since that would
// take the keyboard's focus away.
pub view Control(is_ready: Bool, on.press: PointerEvent, children: view(), ...button) {
  <button aria-disabled={not is_ready} on.click={if is_ready { on.press(event) }} ...>
    children()
  </button>
}
