import test_tabs { BrowserTab, css, wait }
import ./helpers { Spot, days, launch, open_on_phone, page_top, samples, scroll_until, swipe }
import ./helpers { middle_of, text_of }

with test_tabs

// The spot that's this far across a chart, from 0 to 1.
fn along(tab: BrowserTab, chart: Str, way: F64) -> Spot {
  box = tab.bounding_box(chart)
  Spot { x: box.x + box.width * way, y: box.y + box.height / 2.0 }
}

test "a finger reads the survival chart, and can still scroll from it" {
  set_time_limit(2m)
  tab = open_on_phone(12, samples(4) + days(60))
  chart = css(".survival")
  scroll_until(tab, chart, 400.0)
  expect text_of(tab, ".reading").starts_with("After 24,000 sittings on the rigs: 75% standing")

  // The chart runs to 25,000 sittings.
  swipe(tab, [along(tab, chart, 0.4)])
  wait(1s)
  expect text_of(tab, ".reading")
    == "After 10,000 sittings on the rigs: 100% standing (likely 71% to 100%)."
  swipe(tab, [along(tab, chart, 0.4), along(tab, chart, 0.92)])
  wait(1s)
  expect text_of(tab, ".reading").starts_with("After 23,000 sittings on the rigs: 75% standing")

  (start, top) = (along(tab, chart, 0.2), page_top(tab))
  swipe(tab, [start, start.plus(0.0, -200.0)])
  expect page_top(tab) < top - 100.0
}

test "a finger reads the chart of sales and refunds" {
  set_time_limit(2m)
  tab = open_on_phone(12, launch(:cafes, 80, 3) + days(360))
  tab.tap("Books")
  second = middle_of(tab, css(".trade g:nth-of-type(2) .up"))
  fourth = middle_of(tab, css(".trade g:nth-of-type(4) .up"))
  swipe(tab, [second])
  wait(1s)
  expect text_of(tab, ".chart-keys small") == "← Q2 1955: $50,880 →"
  swipe(tab, [second, fourth])
  wait(1s)
  expect text_of(tab, ".chart-keys small") == "← Q4 1955: $50,880, −$480 →"
}
