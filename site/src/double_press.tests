// The first half of a double click changes the screen, and the second lands on whatever came.
import test_tabs { BrowserTab, css, wait }
import ./helpers/controls { text_of }
import ./helpers/moves { days, launch }
import ./helpers/opening { open_factory, open_on_phone, saved_game }
import ./helpers/pointer { Spot, hover_at, middle_of, page_top, press_at, scroll_until, slide }
import ./rules/game { Move }

with test_tabs

fn press_twice(tab: BrowserTab, spot: Spot, is_touch: Bool = false) {
  press_at(tab, spot, is_touch: is_touch)
  wait(150ms)
  press_at(tab, spot, is_touch: is_touch)
}

// At the foot of a window of this size, Launch is where the model's Price slider is about to be.
fn open_launch() -> BrowserTab {
  tab = open_factory(12)
  tab.resize(1280, 580)
  tab.click("Sales")
  tab.scroll_by(css(".masthead"), 0.0, 5_000.0)
  tab
}

test "a double click on Launch sells on the terms that were chosen" {
  set_time_limit(2m)
  tab = open_launch()
  press_twice(tab, middle_of(tab, "Launch this chair"))
  wait(1m)
  expect text_of(tab, "#date, #years, #price") == "1 Jan 1955 | 3 years | $80"
  expect text_of(tab, "#orders").starts_with("212 orders")
  tab.click("Keep selling")
  wait(1.3s)
  expect text_of(tab, "#date, #cash") == "7 Feb 1955 | $44,248"
}

test "a double tap on the way to the offer leaves its terms alone" {
  set_time_limit(2m)
  tab = open_on_phone(12)
  scroll_until(tab, "Set price and warranty", each(470.0, 365.0))
  press_twice(tab, middle_of(tab, "Set price and warranty"), is_touch: true)
  expect text_of(tab, "#years, #price") == "3 years | $80"
}

// On a busy page, the second finger can land before the first tap has been acted on.
test "a tap does nothing to a screen that came after the finger had landed" {
  set_time_limit(2m)
  tab = open_on_phone(12)
  scroll_until(tab, "Set price and warranty", 470.0)
  slide(tab, [middle_of(tab, "Set price and warranty")])
  tab.press_in("Set price and warranty", "enter")
  tab.finger_up()
  expect text_of(tab, "#years, #price") == "3 years | $80"
}

// All that a press might change.
fn state_of(tab: BrowserTab) -> Text {
  "{tab.screen()} {tab.stored(:local, "factory") else ""} {page_top(tab)} {text_of(tab, ":focus")}"
}

// The second press is as late as it can be, and a little off.
fn expect_one_press(tab: BrowserTab, spot: Spot, is_touch: Bool) {
  before = state_of(tab)
  press_at(tab, spot, is_touch: is_touch)
  wait(480ms)

  // A mouse reads any chart that it moves over, pressed or not.
  again = spot.plus(4.0, -3.0)
  if not is_touch { hover_at(tab, again) }
  after = state_of(tab)
  expect after != before
  press_at(tab, again, is_touch: is_touch)
  expect state_of(tab) == after
  wait(1s)
}

// Each way to another screen, as a game, the room to start in, and the button.
fn ways_to_leave() -> List<(List<Move>, Text, Text)> {
  [
    ([], "Test lab", "Set price and warranty"),
    ([], "Sales", "Launch this chair"),
    (launch(:cafes, 80, 3) + days(100), "Sales", css(".models button")),
    (launch(:cafes, 80, 3), "Sales", "Withdraw this model"),
    (days(301), "Sales", "Open another factory"),
  ]
}

test "after a press that changes the screen, a second does nothing, however the page is scrolled" {
  set_time_limit(4m)
  (moves, room, button) = ways_to_leave()[each(0..ways_to_leave().size)]
  (width, height, is_touch) = each((390, 844, true), (1280, 580, false))
  tab = if is_touch { open_on_phone(12) } else { open_factory(12) }
  tab.resize(width, height)
  for top in [200.0, 290.0, 365.0, 470.0] {
    tab.store(:local, "factory", saved_game(12, moves), is_heard: false)
    tab.reload()
    tab.press_in(room, "enter")
    scroll_until(tab, button, top)
    if middle_of(tab, button).y < F64(height) {
      expect_one_press(tab, middle_of(tab, button), is_touch)
    }
  }
}

test "after a press that closes a dialog, a second doesn't reach the slider that was behind it" {
  set_time_limit(4m)
  (opener, closer) = each(
    ("New factory", "Cancel"),
    ("How to play", "Take a seat"),
    ("Withdraw this model", "Cancel"),
  )

  is_touch = each(true, false)
  tab = open_on_phone(12, launch(:cafes, 80, 3))
  for slider in ["Price", "Warranty"] {
    tab.press_in(opener, "enter")
    spot = middle_of(tab, closer)
    tab.press("escape")
    tab.focus(opener)
    scroll_until(tab, slider, spot.y - 12.0)
    expect middle_of(tab, slider).y.is_near(spot.y, 2.0)
    tab.press("enter")
    expect_one_press(tab, spot, is_touch)
  }
}

test "after a tap that dismisses a toast, a second doesn't reach the slider that was behind it" {
  set_time_limit(2m)
  tab = open_on_phone(12, days(197) + launch(:cafes, 80, 3))
  tab.tap("Keep selling")
  wait(1s)
  spot = middle_of(tab, css(".toast button"))
  scroll_until(tab, "Price", spot.y - 12.0)
  expect middle_of(tab, "Price").y.is_near(spot.y, 2.0)
  expect_one_press(tab, spot, true)
}

test "a press that comes later, or somewhere else, sets the price as usual" {
  set_time_limit(2m)
  (delay, right) = each((520ms, 0.0), (150ms, 30.0))
  is_touch = each(true, false)
  tab = open_launch()
  spot = middle_of(tab, "Launch this chair")
  press_at(tab, spot, is_touch: is_touch)
  wait(delay)
  press_at(tab, spot.plus(right, 0.0), is_touch: is_touch)
  expect text_of(tab, "#price") == if right == 0.0 { "$160" } else { "$187" }
}

test "quick presses on a button that stays where it is all count" {
  set_time_limit(2m)
  tab = open_on_phone(12)
  scroll_until(tab, "Buy a rig · $2,500", 400.0)
  press_twice(tab, middle_of(tab, "Buy a rig · $2,500"), is_touch: each(true, false))
  expect text_of(tab, "#cash") == "$35,000"
}
