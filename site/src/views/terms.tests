import test_tabs { BrowserTab, css, wait }
import ../helpers { Spot, middle_of, open_on_phone, page_top, scroll_until, swipe, text_of }

with test_tabs

fn read_terms(tab: BrowserTab) -> Text {
  "{text_of(tab, "#price, #years")} | {text_of(tab, "#orders").cut(' ').0} orders"
}

const the_offer = "3 years | $80 | 212 orders"

// Factory 12's offer on a phone, before or after its launch.
fn open_terms(is_launched: Bool) -> BrowserTab {
  tab = open_on_phone(12)
  tab.tap("Sales")
  if is_launched { tab.tap("Launch this chair") }
  wait(1s)
  tab
}

fn scroll_from_each_slider(tab: BrowserTab) {
  for slider in ["Price", "Warranty"] {
    scroll_until(tab, slider, 600.0)
    (start, top) = (Spot { x: 290.0, y: middle_of(tab, slider).y }, page_top(tab))
    swipe(tab, [start, start.plus(0.0, -200.0)])
    expect page_top(tab) < top - 100.0
    expect read_terms(tab) == the_offer
  }
}

// Where the middle of the knob is at this price. The knob is 16 pixels wide.
fn knob_at(tab: BrowserTab, price: Int) -> Spot {
  line = tab.bounding_box("Price")
  Spot {
    x: line.x + 8.0 + (line.width - 16.0) * F64(price - 20) / 280.0,
    y: line.y + line.height / 2.0,
  }
}

fn drag_price(tab: BrowserTab, from: Int, to: Int) {
  scroll_until(tab, "Price", 400.0)
  swipe(tab, [knob_at(tab, from), knob_at(tab, to)])
}

test "scrolling from a slider leaves the model on sale as it was" {
  set_time_limit(2m)
  tab = open_terms(true)
  scroll_from_each_slider(tab)
  tab.reload()
  expect read_terms(tab) == the_offer
  tab.tap("Keep selling")
  wait(1m)
  expect text_of(tab, "#date, #cash") == "1 Jan 1956 | $104,816"
}

test "scrolling from a slider leaves the offer as it was, and dragging its knob sets it" {
  set_time_limit(2m)
  tab = open_terms(false)
  scroll_from_each_slider(tab)
  drag_price(tab, 80, 100)
  expect read_terms(tab) == "3 years | $100 | 125 orders"
  tab.tap("Launch this chair")
  wait(1s)
  drag_price(tab, 100, 80)
  expect read_terms(tab) == the_offer
}
