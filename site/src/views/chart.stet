// A chart's drawing, and the ways to move along it. The keyboard works a slider that can't be seen,
// and a finger taps the drawing or drags sideways across it.
import browser
import ../finger

// The keys are at `position`, which runs from 0 to `last`, and `caption` says what's there.
pub data Keys { label: Text, position: Int, last: Int, caption: Text }

// `on.step` is sent the position that the keys ask for, and `on.leave` when they lose the focus.
// `on.touch` is sent how far across a finger is, where the edges are 0 and 1. A chart with nothing
// to read has no `keys`.
pub view Chart(keys: Keys?, on.step: Int, on.touch: F64, on.leave, children: view(), ...svg) {
  var slider: HTMLElement? = none

  // The focus shows the caption, and keeps the reading until something else is pressed.
  fn read(event: PointerEvent) {
    if @slider is some(input) { input.focus(prevent_scroll: true) }
    on.touch(event.x / event.width)
  }

  <div class="frame">
    <svg
      role="img"
      style.touch-action="pan-y pinch-zoom"
      // Otherwise a tap is sent again as a mouse's press, which takes the focus away.
      on.pointerdown={if event.touch { event.prevent_default() }}
      on.pointermove={if event.touch and finger.is_dragging { read(event) }}
      on.pointerup={if event.touch and finger.is_tapping { read(event) }}
      ...
    >
      children()
    </svg>
    if keys is some(Keys { label, position, last, caption }) {
      <div class="chart-keys">
        <input
          type="range"
          class="sr-only"
          aria-label={label}
          aria-valuetext={caption}
          min="0"
          max={last}
          value={position}
          on.mount={@slider = element}
          on.input={on.step(value)}
          on.blur={on.leave()}
        />
        <small aria-hidden="true">"← {caption} →"</small>
      </div>
    }
  </div>
}
