// The controls that every running stage shares.
import icons { Icon }
import ../ticker

// `label` says what starting the clock will do.
pub view ClockButtons(label: Str, on.start, is_disabled: Bool = false) {
  <button
    class="icon"
    aria-label="Fast forward"
    data-tip="Fast forward"
    aria-pressed={ticker.is_fast}
    on.click={ticker.toggle_speed()}
  >
    <Icon name={icons.fast_forward}/>
  </button>
  <button
    class="primary clock"
    disabled={is_disabled}
    on.click={if ticker.is_running { ticker.pause() } else { on.start() }}
  >
    if ticker.is_running {
      <Icon name={icons.pause}/>"Pause"
    } else {
      <Icon name={icons.play}/>{label}
    }
  </button>
}
