// Dollars by the quarter, over the factory's whole life.
import ../rules/calendar { first_year }
import ./chart { Chart, Keys }
import ./plot { across, tick_size }
import ./words { dollars, thousands }

// Each quarter has an amount to draw above the line, and one to draw below it.
pub view BarChart(label: Str, quarters: List<(Int, Int)>) {
  // The quarter that a finger or the keyboard has moved to. It's kept as a position, and not as a
  // way across, so that the reading stays on its bar when more years squeeze in.
  var picked = 0

  live years = max(10, quarters.size.ceil_div(4))
  live highest = quarters.map(quarter => quarter.0).max() else 0
  live lowest = quarters.map(quarter => quarter.1).max() else 0
  live tick = tick_size(max(@highest + @lowest, 40_000), 4)
  live above = max(1, @highest.ceil_div(@tick))
  live levels = @above + max(1, @lowest.ceil_div(@tick))
  live height = @levels * @tick

  // Like the keys, a finger stops at the latest quarter.
  fn pick_at(way: F64) {
    @picked = (way * F64(4 * @years)).floor().to_int_clamped(0, max(quarters.size - 1, 0))
  }

  <Chart
    class="bars"
    aria-label={label}
    keys={keys_at(@picked, label, quarters)}
    on.step={@picked = value}
    on.touch={pick_at(value)}
  >
    for level in 0..=@levels {
      y = across(level, @levels)
      <line class.zero={level == @above} x2="100%" y1="{y}%" y2="{y}%"/>
      <text class="amount" x="-8" y="{y}%" dy="4">
        if level > @above { "−" }
        "${thousands((@above - level).abs() * @tick)}"
      </text>
    }
    for year in 0..@years by @years.ceil_div(5) {
      <text x="{across(year, @years)}%" y="100%" dy="17">"{first_year + year}"</text>
    }
    for i, (up, down) in quarters key i {
      x = across(i, 4 * @years)
      width = across(1, 5 * @years)
      <g>
        <title>{describe(quarters, i)}</title>
        <rect
          class="up"
          x="{x}%"
          width="{width}%"
          y="{across(@above * @tick - up, @height)}%"
          height="{across(up, @height)}%"
        />
        <rect
          class="down"
          x="{x}%"
          width="{width}%"
          y="{across(@above, @levels)}%"
          height="{across(down, @height)}%"
        />
      </g>
    }
  </Chart>
}

fn keys_at(picked: Int, label: Str, quarters: [(Int, Int)]) -> Keys? {
  if quarters.is_empty() { return none }
  last = quarters.size - 1

  // A new factory has fewer quarters than the one before it.
  position = min(picked, last)
  Keys { label: "Read the chart: {label}", position, last, caption: describe(quarters, position) }
}

fn describe(quarters: [(Int, Int)], position: Int) -> Text {
  (up, down) = quarters[position]
  amounts = [up, -down].filter(amount => amount != 0).map(dollars)
  "Q{position % 4 + 1} {first_year + position / 4}: "
    + if amounts.is_empty() { "$0" } else { amounts.join(", ") }
}
