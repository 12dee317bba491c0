// What stops the clock. late_press.tests has what a press does once it has stopped.
import test_tabs { css, wait }
import ./helpers/controls { offer_to_cafes, rig_button, text_of }
import ./helpers/moves { days, launch }
import ./helpers/opening { open_factory }

with test_tabs

// The clock waits after a launch, so that a mistaken one can be taken back.
test "a minute after a launch, even on fast forward, buyers can still forget it" {
  tab = open_factory(12)
  if each(true, false) { tab.click("Fast forward") }
  offer_to_cafes(tab, 3)
  tab.click("Launch this chair")
  wait(1m)
  expect text_of(tab, "#date, #cash") == "1 Jan 1955 | $40,000"

  tab.click("Withdraw this model")
  expect tab.has_text(css("dialog[open]"), "buyers will forget this model")
  tab.click("Withdraw it")
  tab.click("Design the next chair")
  tab.click("Sales")
  expect text_of(tab, "#mood") == "Cafés want style, and never leave a seat empty for long."
  expect text_of(tab, "#orders").starts_with("212 orders")
}

test "a launch in the middle of a test waits too, and then sells at the speed that was chosen" {
  tab = open_factory(12)
  tab.click("Fast forward")
  tab.click("Test 4 samples · $1,040")
  wait(500ms)
  offer_to_cafes(tab, 3)
  tab.click("Launch this chair")
  wait(1m)
  expect text_of(tab, "#date") == "7 Jan 1955"
  tab.click("Keep selling")
  wait(300ms)
  expect text_of(tab, "#date") == "25 Jan 1955"
}

// In factory 2, the first four seats all go by sitting 13,823.
test "the clock stops on the day that the last sample breaks, even in fast forward" {
  tab = open_factory(2)
  tab.click("Fast forward")
  tab.click("Test 4 samples · $1,040")
  wait(3s)
  expect text_of(tab, "#date") == "6 Feb 1955"
  expect tab.is_visible("Test 4 samples · $1,040")
}

test "the clock stops with the last test, at a reload, and while the page is hidden" {
  tab = open_factory(1, [:load(0)])
  tab.click("Keep testing")
  wait(1.1s)
  match each("stop", "reload", "hide") {
    "stop" => tab.click(rig_button(1, "Stop"))
    "reload" => tab.reload()
    else => tab.hide()
  }

  wait(1m)
  expect text_of(tab, "#date") == "6 Jan 1955"
}

test "the clock stops on the day of an overdraft, partway through a tick, and that day is saved" {
  tab = open_factory(1, days(197) + launch(:cafes, 70, 3))
  tab.click("Fast forward")
  tab.click("Keep selling")
  wait(5s)
  tab.reload()
  expect text_of(tab, "#date, #cash") == "22 Jul 1955 | −$200"
}

test "hurrying through a year of sales doesn't hurry the next tests" {
  tab = open_factory(1, launch(:cafes, 70, 3))
  tab.click("Fast forward")
  tab.click("Keep selling")
  wait(5s)
  tab.click("Design the next chair")
  expect tab.attribute("Fast forward", "aria-pressed") == "false"
}
