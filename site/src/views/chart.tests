// Reading a chart with the mouse, the keyboard and a finger.
import test_tabs { BrowserTab, css, wait }
import ../helpers/controls { tab_for, text_of }
import ../helpers/moves { days, launch, samples, two_models, unfinished_tests, whole_lease }
import ../helpers/opening { open_factory, open_on_phone }
import ../helpers/pointer { Spot, middle_of, page_top, scroll_until, swipe }
import ../navigation { Room }

with test_tabs

test "pointing at the chart reads it there" {
  tab = open_factory(1, unfinished_tests())
  chart = css(".survival")
  tab.point_at(chart, tab.bounding_box(chart).width / 2.0, 40.0)
  expect text_of(tab, ".reading")
    == "After 10,000 sittings on the rigs: 100% standing (likely 55% to 100%)."
}

test "the keyboard reads the chart too" {
  tab = open_factory(1, unfinished_tests())
  tab.press_in("Set price and warranty", "tab")
  tab.press("home")
  tab.press("right")
  expect text_of(tab, ".reading")
    == "After 100 sittings on the rigs: 100% standing (likely 65% to 100%)."
  tab.press("tab")
  expect tab.has_text(css(".reading"), "After 20,000 sittings")
}

fn tab_into(tab: BrowserTab, chart: Str) {
  for _ in 0..60 {
    if tab.count(css("{chart}:focus-within")) == 1 { break }
    tab.press("tab")
  }

  expect tab.count(css("{chart}:focus-within")) == 1
  tab.press("home")
}

// There are tests, sales and returns, so every chart has something to show.
fn open_room(room: Room) -> BrowserTab {
  tab = open_factory(2, samples(2) + days(40) + launch(:schools, 60, 2) + days(400))
  tab.click(tab_for(room))
  tab
}

test "in each room, the keyboard gets the same readings from the survival chart as the mouse" {
  set_time_limit(2m)
  tab = open_room(each(Room.lab, Room.sales, Room.returns))
  chart = css(".survival")
  var pointed = List<Text>()
  for tenth in 1..=9 {
    tab.point_at(chart, tab.bounding_box(chart).width * F64(tenth) / 10.0, 40.0)
    pointed.push(text_of(tab, ".reading, .parts-reading"))
  }

  tab.hover(css("h1"))
  tab_into(tab, "figure")
  for reading in pointed {
    tab.press("PageUp")
    expect text_of(tab, ".reading, .parts-reading") == reading
  }
}

test "the keyboard can bring up all that hovering over each bar does" {
  set_time_limit(2m)
  tab = open_room(:books)
  chart = each(".trade", ".balances")
  tab_into(tab, chart)
  for quarter in 1..=5 {
    expect tab.has_text(css(chart), tab.name_of(css("{chart} g:nth-of-type({quarter})")))
    tab.press("right")
  }
}

// The spot that's this far across a chart, from 0 to 1.
fn along(tab: BrowserTab, chart: Str, way: F64) -> Spot {
  box = tab.bounding_box(chart)
  Spot { x: box.x + box.width * way, y: box.y + box.height / 2.0 }
}

test "a finger reads the survival chart, and can still scroll from it" {
  set_time_limit(2m)
  tab = open_on_phone(12, samples(4) + days(60))
  chart = css(".survival")
  scroll_until(tab, chart, 400.0)
  expect text_of(tab, ".reading").starts_with("After 24,000 sittings on the rigs: 75% standing")

  // The chart runs to 25,000 sittings.
  swipe(tab, [along(tab, chart, 0.4)])
  wait(1s)
  expect text_of(tab, ".reading")
    == "After 10,000 sittings on the rigs: 100% standing (likely 71% to 100%)."
  swipe(tab, [along(tab, chart, 0.4), along(tab, chart, 0.92)])
  wait(1s)
  expect text_of(tab, ".reading").starts_with("After 23,000 sittings on the rigs: 75% standing")

  (start, top) = (along(tab, chart, 0.2), page_top(tab))
  swipe(tab, [start, start.plus(0.0, -200.0)])
  expect page_top(tab) < top - 100.0
}

test "a finger reads the chart of sales and refunds" {
  set_time_limit(2m)
  tab = open_on_phone(12, launch(:cafes, 80, 3) + days(360))
  tab.tap("Books")
  second = middle_of(tab, css(".trade g:nth-of-type(2) .up"))
  fourth = middle_of(tab, css(".trade g:nth-of-type(4) .up"))
  swipe(tab, [second])
  wait(1s)
  expect text_of(tab, ".chart-keys small") == "← Q2 1955: $50,880 →"
  swipe(tab, [second, fourth])
  wait(1s)
  expect text_of(tab, ".chart-keys small") == "← Q4 1955: $50,880, −$480 →"
}

test "a finger reads the chart of cash, and gets the latest quarter where there's no bar" {
  set_time_limit(2m)
  tab = open_on_phone(12, launch(:cafes, 80, 3) + days(360))
  tab.tap("Books")
  chart = css(".balances .bars")
  scroll_until(tab, chart, 400.0)
  swipe(tab, [middle_of(tab, css(".balances g:nth-of-type(3) .up"))])
  wait(1s)
  expect text_of(tab, ".chart-keys small") == "← Q3 1955: $88,952 →"
  swipe(tab, [along(tab, chart, 0.9)])
  wait(1s)
  expect text_of(tab, ".chart-keys small") == "← Q4 1955: $104,816 →"
}

// Each room, with all of its charts. The last has a model on sale.
const rooms: List<(Room, List<Text>)> = [
  (:lab, ["[aria-label=Survival]", ".parts-book"]),
  (:sales, ["[aria-label='The gamble']"]),
  (:returns, ["[aria-label=Returns]"]),
  (:books, [".trade", ".balances"]),
  (:sales, [".trade"]),
]

// The position that the keys have this far across a chart. A bar chart has room for 40 quarters.
fn position_at(tab: BrowserTab, panel: Str, way: F64) -> Int {
  last =
    tab.attribute(css("{panel} .chart-keys input"), "max")?.to_int() else panic("it has no max")
  is_survival = tab.count(css("{panel} .survival")) == 1
  position = if is_survival { (way * F64(last)).round() } else { (way * 40.0).floor() }
  position.to_int_clamped(0, last)
}

test "on every chart, a tap or a drag reads what the keys do there, and a swipe only scrolls" {
  set_time_limit(4m)
  index = each(0..rooms.size)
  (room, panels) = rooms[index]
  on_sale = if index == rooms.size - 1 { launch(:schools, 60, 2) } else { [] }
  tab = open_on_phone(12, two_models() + on_sale)
  tab.tap(tab_for(room))
  if room == :lab { tab.type("Chart a part", "Bolted joints") }
  expect tab.count(css(".chart-keys")) == panels.size
  wait(1s)

  for panel in panels {
    chart = css("{panel} .frame > svg")
    paths: List<List<F64>> = [[0.112], [0.96], [0.86, 0.16], [0.04, 0.612], [0.5, -0.05]]
    for path in paths {
      scroll_until(tab, chart, 400.0)
      swipe(tab, path.map(way => along(tab, chart, way)))
      wait(1s)
      by_finger = text_of(tab, panel)

      (start, top) = (along(tab, chart, 0.3), page_top(tab))
      swipe(tab, [
        start,
        start.plus(6.0, 0.0),
        start.plus(10.0, if top < -100.0 { 90.0 } else { -90.0 }),
      ])
      expect page_top(tab) != top and text_of(tab, panel) == by_finger

      keys = css("{panel} .chart-keys input")
      tab.press_in(keys, "end")
      tab.press("home")
      tab.type(keys, "{position_at(tab, panel, path[path.size - 1])}")
      expect text_of(tab, panel) == by_finger
    }
  }
}

test "as the survival chart's axis grows, its reading stays under the mouse" {
  set_time_limit(2m)
  tab = open_factory(1, unfinished_tests())
  tab.click("Keep testing")
  chart = css(".survival")
  tab.point_at(chart, tab.bounding_box(chart).width / 2.0, 40.0)
  expect text_of(tab, ".reading").starts_with("After 10,000 sittings")
  wait(1s)
  expect text_of(tab, ".reading").starts_with("After 12,500 sittings")
}

test "as a bar chart makes room for more years, its reading stays on its quarter" {
  set_time_limit(2m)
  tab = open_factory(1, whole_lease(70, 4))
  tab.press_in("Wait for the post", "enter")
  keys = css(".trade .chart-keys input")
  tab.type(keys, "36")
  wait(5s)
  expect text_of(tab, "#date") == "1 Feb 1967"
  expect tab.attribute(keys, "aria-valuetext")?.starts_with("Q1 1964:") == true
}
