// When a press changes the screen, or opens or closes a dialog, this drops a second press on the
// same spot. Stet drops such a click by itself, but a slider acts before there's any click.
import browser
import page

const same_moment = 500ms
const same_spot_pixels = 24.0

data Press { x: F64, y: F64, button: Element?, was_in_dialog: Bool, has_navigated: Bool = false }

// The latest press that wasn't dropped.
var first: Press? = none
var is_dropping = false

// This runs from the end of that press, unless it was a scroll.
action linger() {
  restart if running

  await sleep(same_moment)
}

pub fn note_navigation() {
  if edit @first is some(press) { press.has_navigated = true }
}

fn is_in_dialog() -> Bool { page.exists("dialog[open]") }

// A button that has gone, such as a toast's, has uncovered something else.
fn Press.has_changed_screen(self) -> Bool {
  @has_navigated or @was_in_dialog != is_in_dialog() or @button?.is_connected == false
}

fn is_second_half(event: MouseEvent) -> Bool {
  press = @first else return false
  distance = (event.client_x - press.x).hypot(event.client_y - press.y)
  linger.running and distance <= same_spot_pixels and press.has_changed_screen()
}

fn drop(event: Event) {
  event.prevent_default()
  event.stop_immediate_propagation()
}

fn begin(event: browser.PointerEvent) {
  @is_dropping = is_second_half(event)
  if @is_dropping { return drop(event) }
  linger.stop()
  @first = Press {
    x: event.client_x,
    y: event.client_y,
    button: event.target_element?.closest("button"),
    was_in_dialog: is_in_dialog(),
  }
}

// A tap is sent again as a mouse's press after the lift. On a busy page, that can be the first
// that's heard of the second tap since the screen changed.
fn begin_as_mouse(event: MouseEvent) {
  if is_second_half(event) {
    @is_dropping = true
    drop(event)
  }
}

task watch {
  window.on_pointerdown(event => begin(event), capture: true)
  window.on_mousedown(event => begin_as_mouse(event), capture: true)
  window.on_pointerup(event => if @is_dropping { drop(event) } else { linger() }, capture: true)

  // A click that comes from a key has a `detail` of 0.
  window.on_click(event => if @is_dropping and event.detail > 0 { drop(event) }, capture: true)
}
