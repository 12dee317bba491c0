// Lets the keyboard move along a chart, as a pointer does. It's a slider that can't be seen, and it
// frames the chart while it has the focus.

// `position` runs from 0 to `last`, and `caption` says what's there.
pub view ChartKeys(label: Str, position: Int, last: Int, caption: Str, on.move: Int, ...input) {
  <div class="chart-keys">
    <input
      type="range"
      class="sr-only"
      aria-label={label}
      aria-valuetext={caption}
      min="0"
      max={last}
      value={position}
      on.input={on.move(value)}
      ...
    />
    <small aria-hidden="true">"← {caption} →"</small>
  </div>
}
