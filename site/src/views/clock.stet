// The controls that every running stage shares.
import icons { Icon }
import ../ticker
import ./control { Control }

// `label` says what starting the clock will do, and `on.start` is sent just before it starts.
pub view ClockButtons(label: Str, on.start, is_disabled: Bool = false) {
  fn start() {
    on.start()
    ticker.start()
  }

  <div class="clock-buttons">
    <button
      class="icon"
      aria-label="Fast forward"
      data-tip="Fast forward"
      aria-pressed={ticker.is_fast}
      on.click={ticker.toggle_speed()}
    >
      <Icon name={icons.fast_forward}/>
    </button>
    <Control class="pause" is_ready={ticker.is_running} on.press={ticker.pause()}>
      <Icon name={icons.pause}/>"Pause"
    </Control>
    <Control
      class="primary clock"
      is_ready={not is_disabled and not ticker.is_running}
      on.press={start()}
    >
      <Icon name={icons.play}/>{label}
    </Control>
  </div>
}
