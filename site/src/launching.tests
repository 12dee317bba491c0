// The clock waits after a launch, so that a mistaken one can be taken back.
import test_tabs { css, wait }
import ./helpers/controls { offer_to_cafes, text_of }
import ./helpers/opening { open_factory }

with test_tabs

test "a minute after a launch, even on fast forward, buyers can still forget it" {
  tab = open_factory(12)
  if each(true, false) { tab.click("Fast forward") }
  offer_to_cafes(tab, 3)
  tab.click("Launch this chair")
  wait(1m)
  expect text_of(tab, "#date, #cash") == "1 Jan 1955 | $40,000"

  tab.click("Withdraw this model")
  expect tab.has_text(css("dialog[open]"), "buyers will forget this model")
  tab.click("Withdraw it")
  tab.click("Design the next chair")
  tab.click("Sales")
  expect text_of(tab, "#mood") == "Cafés want style, and never leave a seat empty for long."
  expect text_of(tab, "#orders").starts_with("212 orders")
}

test "a launch in the middle of a test waits too, and then sells at the speed that was chosen" {
  tab = open_factory(12)
  tab.click("Fast forward")
  tab.click("Test 4 samples · $1,040")
  wait(500ms)
  offer_to_cafes(tab, 3)
  tab.click("Launch this chair")
  wait(1m)
  expect text_of(tab, "#date") == "7 Jan 1955"
  tab.click("Keep selling")
  wait(300ms)
  expect text_of(tab, "#date") == "25 Jan 1955"
}
