import test_tabs { css }
import ../helpers/controls { text_of }
import ../helpers/opening { open_factory }

with test_tabs

test "the help explains the estimates, and the keyboard can open that" {
  tab = open_factory(1)
  tab.click("How to play")
  expect not tab.is_visible(css("details ul"))
  tab.press_in("Take a seat", "tab")
  tab.press("enter")
  expect tab.is_visible(css("details ul"))
  expect text_of(tab, "details b")
    == "What buyers will pay | A design's curve | The parts book | Going by its parts"
      + " | Refunds to come | “At least”"
}

test "the help says when buyers forget a model" {
  tab = open_factory(1)
  tab.click("How to play")
  tab.click(css("summary"))
  expect tab.has_text(css("#forgetting"), "within 29 days of its launch")
  expect tab.has_text(css("#forgetting"), "From the 30th day it counts, even if nobody ordered it.")
}
