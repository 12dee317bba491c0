import random
import test_tabs { BrowserTab, css, wait }
import ../helpers/controls { text_of }
import ../helpers/opening { open_on_phone }
import ../helpers/pointer { Spot, middle_of, page_top, scroll_until, slide, swipe }

with test_tabs

fn read_terms(tab: BrowserTab) -> Text {
  "{text_of(tab, "#price, #years")} | {text_of(tab, "#orders").cut(' ').0} orders"
}

const the_offer = "3 years | $80 | 212 orders"

// Factory 12's offer on a phone, before or after its launch.
fn open_terms(is_launched: Bool) -> BrowserTab {
  tab = open_on_phone(12)
  tab.tap("Sales")
  if is_launched { tab.tap("Launch this chair") }
  wait(1s)
  tab
}

fn scroll_from_each_slider(tab: BrowserTab) {
  for slider in ["Price", "Warranty"] {
    scroll_until(tab, slider, 600.0)
    (start, top) = (Spot { x: 290.0, y: middle_of(tab, slider).y }, page_top(tab))
    swipe(tab, [start, start.plus(0.0, -200.0)])
    expect page_top(tab) < top - 100.0
    expect read_terms(tab) == the_offer
  }
}

// Where the middle of the knob is at this price. The knob is 16 pixels wide.
fn knob_at(tab: BrowserTab, price: Int) -> Spot {
  line = tab.bounding_box("Price")
  Spot {
    x: line.x + 8.0 + (line.width - 16.0) * F64(price - 20) / 280.0,
    y: line.y + line.height / 2.0,
  }
}

fn drag_price(tab: BrowserTab, from: Int, to: Int) {
  scroll_until(tab, "Price", 400.0)
  swipe(tab, [knob_at(tab, from), knob_at(tab, to)])
}

test "scrolling from a slider leaves the model on sale as it was" {
  set_time_limit(2m)
  tab = open_terms(true)
  scroll_from_each_slider(tab)
  tab.reload()
  expect read_terms(tab) == the_offer
  tab.tap("Keep selling")
  wait(1m)
  expect text_of(tab, "#date, #cash") == "1 Jan 1956 | $104,816"
}

test "scrolling from a slider leaves the offer as it was, and dragging its knob sets it" {
  set_time_limit(2m)
  tab = open_terms(false)
  scroll_from_each_slider(tab)
  drag_price(tab, 80, 100)
  expect read_terms(tab) == "3 years | $100 | 125 orders"
  tab.tap("Launch this chair")
  wait(1s)
  drag_price(tab, 100, 80)
  expect read_terms(tab) == the_offer
}

// The terms, and where each knob is.
fn read_sliders(tab: BrowserTab) -> Text {
  "{read_terms(tab)} | {tab.value("Warranty")} | {tab.value("Price")}"
}

test "a swipe that scrolls never sets the terms, even for a moment, wherever it starts and goes" {
  set_time_limit(4m)
  tab = open_terms(each(true, false))
  var rng = random.new(12), scrolls = 0, drags = 0
  for _ in 0..40 {
    slider = if rng.below(2) == 0 { "Price" } else { "Warranty" }
    scroll_until(tab, slider, 200.0)
    line = tab.bounding_box(slider)
    x = line.x + line.width * rng.float()
    start = Spot { x, y: middle_of(tab, slider).y + 60.0 * (rng.float() - 0.5) }

    // A finger rests and wobbles before it sets off, and then it may veer. Some go at just 45°.
    wobble = start.plus(F64(rng.below(21) - 10), F64(rng.below(21) - 10))
    inward = if x < 195.0 { 1.0 } else { -1.0 }
    away = start.plus(inward * F64(20 * rng.below(5) - 20), F64(80 * rng.below(2) - 40))
    end = away.plus(inward * F64(rng.below(100)), away.y - start.y)

    (before, saved, top) = (read_sliders(tab), tab.stored(:local, "factory"), page_top(tab))
    slide(tab, [start, wobble])
    at_rest = read_sliders(tab)
    for spot in [away, end] { tab.finger_move(css("html"), spot.x, spot.y - page_top(tab)) }
    tab.finger_up()
    if page_top(tab) != top {
      scrolls += 1
      expect at_rest == before and read_sliders(tab) == before
      expect tab.stored(:local, "factory") == saved
    } else if read_sliders(tab) != before {
      drags += 1
    }
  }

  expect scrolls >= 15 and drags >= 3
}

test "after a scroll, the keys, a tap and the mouse each still set the terms" {
  set_time_limit(2m)
  tab = open_terms(true)
  scroll_from_each_slider(tab)
  tab.press_in("Price", "right")
  expect text_of(tab, "#price") == "$81"

  scroll_until(tab, "Price", 400.0)
  swipe(tab, [knob_at(tab, 160)])
  expect text_of(tab, "#price") == "$160"

  line = tab.bounding_box("Price")
  tab.point_at("Price", knob_at(tab, 90).x - line.x, line.height / 2.0)
  tab.pointer_down()
  expect text_of(tab, "#price") == "$90"
  tab.point_at("Price", knob_at(tab, 95).x - line.x, line.height / 2.0)
  tab.pointer_up()
  expect text_of(tab, "#price") == "$95"
}

// A test's page doesn't glide on after a swipe, so this sends the events of one that does.
test "a touch that stops a gliding page isn't a tap on the slider that it lands on" {
  set_time_limit(2m)
  tab = open_terms(true)
  scroll_until(tab, "Price", 400.0)
  for event in ["pointercancel", "scroll"] { tab.fire_event(css("main"), event) }
  swipe(tab, [knob_at(tab, 160)])
  expect read_terms(tab) == the_offer
  swipe(tab, [knob_at(tab, 160)])
  expect text_of(tab, "#price") == "$160"
}
