// The first half of a double click changes the screen, and the second lands on whatever came.
import test_tabs { BrowserTab, css, wait }
import ./helpers { Spot, middle_of, open_factory, open_on_phone, press_at, scroll_until, text_of }

with test_tabs

fn press_twice(tab: BrowserTab, spot: Spot, is_touch: Bool = false) {
  press_at(tab, spot, is_touch: is_touch)
  wait(150ms)
  press_at(tab, spot, is_touch: is_touch)
}

// At the foot of a window of this size, Launch is where the model's Price slider is about to be.
fn open_launch() -> BrowserTab {
  tab = open_factory(12)
  tab.resize(1280, 580)
  tab.click("Sales")
  tab.scroll_by(css(".masthead"), 0.0, 5_000.0)
  tab
}

test "a double click on Launch sells on the terms that were chosen" {
  set_time_limit(2m)
  tab = open_launch()
  press_twice(tab, middle_of(tab, "Launch this chair"))
  wait(1m)
  expect text_of(tab, "#date, #years, #price") == "1 Jan 1955 | 3 years | $80"
  expect text_of(tab, "#orders").starts_with("212 orders")
  tab.click("Keep selling")
  wait(1.3s)
  expect text_of(tab, "#date, #cash") == "7 Feb 1955 | $44,248"
}

test "a double tap on the way to the offer leaves its terms alone" {
  set_time_limit(2m)
  tab = open_on_phone(12)
  scroll_until(tab, "Set price and warranty", each(470.0, 365.0))
  press_twice(tab, middle_of(tab, "Set price and warranty"), is_touch: true)
  expect text_of(tab, "#years, #price") == "3 years | $80"
}
