// The drawing of a chart, which a finger reads by a tap or a sideways drag.
import browser
import ../finger

// `on.touch` is sent how far across the finger is, where the edges are 0 and 1. The chart's
// ChartKeys has to be beside this, since a touch gives it the focus. That shows its caption, and
// keeps the reading until something else is pressed.
pub view ChartArea(on.touch: F64, children: view(), ...svg) {
  fn read(event: PointerEvent) {
    frame = browser.event_of(event.handle)?.target_element?.closest(".frame") else return
    if frame.query_selector(".chart-keys input") is some(keys) { keys.focus(prevent_scroll: true) }
    on.touch(event.x / event.width)
  }

  <svg
    role="img"
    style.touch-action="pan-y pinch-zoom"
    // Otherwise a tap is sent again as a mouse's press, which takes the focus away.
    on.pointerdown={if event.touch { event.prevent_default() }}
    on.pointermove={if event.touch and finger.is_dragging { read(event) }}
    on.pointerup={if event.touch and finger.is_tapping { read(event) }}
    ...
  >
    children()
  </svg>
}
