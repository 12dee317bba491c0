// A player aims at Pause or Stop, and the game moves on before the press lands.
import test_tabs { BoundingBox, BrowserTab, becomes_true, css, wait }
import ./helpers { days, launch, open_factory, rig_button, text_of }

with test_tabs

// Clicks whatever is now in this part of the window.
fn click_at(tab: BrowserTab, place: BoundingBox) {
  page = tab.bounding_box(css("html"))
  tab.point_at(
    css("html"),
    place.x + place.width / 2.0 - page.x,
    place.y + place.height / 2.0 - page.y,
  )

  tab.pointer_down()
  tab.pointer_up()
}

test "a late Pause buys no samples" {
  set_time_limit(2m)
  tab = open_factory(2)
  tab.resize(each(1280, 390), 800)
  tab.click("Test 4 samples · $1,040")
  pause = tab.bounding_box("Pause")
  wait(10s)
  expect text_of(tab, "#date") == "6 Feb 1955"
  for _ in 0..3 { click_at(tab, pause) }
  wait(1m)
  expect text_of(tab, "#date, #cash") == "6 Feb 1955 | $31,960"
  expect tab.texts(css(".state")) == List.filled(4, "Seat broke")
}

test "a late Stop buys no sample, and leaves the broken one to be seen" {
  set_time_limit(2m)
  tab = open_factory(1)
  tab.click("Test 4 samples · $1,040")
  stop = tab.bounding_box(rig_button(1, "Stop"))
  wait(8.9s)
  tab.click("Pause")
  expect text_of(tab, "#date, .rigs li:first-child .counter") == "15 Feb 1955 | 17,366"
  click_at(tab, stop)
  expect text_of(tab, "#cash, .rigs li:first-child .state") == "$30,160 | Joints broke"
  tab.click(rig_button(1, "Load"))
  expect text_of(tab, "#cash") == "$29,900"
}

test "ten presses of Enter on Load buy one sample" {
  tab = open_factory(1)
  tab.focus(rig_button(1, "Load"))
  for _ in 0..10 { tab.press("enter") }
  expect text_of(tab, "#cash, .rigs li:first-child .state") == "$39,740 | Standing"
  expect tab.texts(css("tbody td"))[1] == "1"
}

test "a late Pause after the overdraft warning leaves the clock stopped" {
  set_time_limit(2m)
  tab = open_factory(1, days(197))
  tab.click("Sales")
  tab.type("Price", "70")
  tab.click("Launch this chair")
  pause = tab.bounding_box("Pause")
  wait(1s)
  expect text_of(tab, "#date, #cash") == "22 Jul 1955 | −$200"
  click_at(tab, pause)
  wait(1m)
  expect text_of(tab, "#date, #cash") == "22 Jul 1955 | −$200"
}
