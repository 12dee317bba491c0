// A player aims at Pause or Stop, and the game moves on before the press lands.
import test_tabs { BoundingBox, BrowserTab, css, wait }
import ./helpers/controls { rig_button, text_of }
import ./helpers/moves { days, launch, samples, ten_years }
import ./helpers/opening { open_factory }
import ./helpers/pointer { middle, page_top, press_at }
import ./rules/game { Move }
import ./rules/parts { Part }
import ./rules/wear { Seed }

with test_tabs

// Clicks whatever is now in this part of the window.
fn click_at(tab: BrowserTab, place: BoundingBox) { press_at(tab, middle(place)) }

test "a late Pause buys no samples" {
  set_time_limit(2m)
  tab = open_factory(2)
  tab.resize(each(1280, 390), 800)
  tab.click("Test 4 samples · $1,040")
  pause = tab.bounding_box("Pause")
  wait(10s)
  expect text_of(tab, "#date") == "6 Feb 1955"
  for _ in 0..3 { click_at(tab, pause) }
  wait(1m)
  expect text_of(tab, "#date, #cash") == "6 Feb 1955 | $31,960"
  expect tab.texts(css(".state")) == List.filled(4, "Seat broke")
}

test "a late Stop buys no sample, and leaves the broken one to be seen" {
  set_time_limit(2m)
  tab = open_factory(1)
  tab.click("Test 4 samples · $1,040")
  stop = tab.bounding_box(rig_button(1, "Stop"))
  wait(8.9s)
  tab.click("Pause")
  expect text_of(tab, "#date, .rigs li:first-child .counter") == "15 Feb 1955 | 17,366"
  click_at(tab, stop)
  expect text_of(tab, "#cash, .rigs li:first-child .state") == "$30,160 | Joints broke"
  tab.click(rig_button(1, "Load"))
  expect text_of(tab, "#cash") == "$29,900"
}

test "ten presses of Enter on Load buy one sample" {
  tab = open_factory(1)
  tab.focus(rig_button(1, "Load"))
  for _ in 0..10 { tab.press("enter") }
  expect text_of(tab, "#cash, .rigs li:first-child .state") == "$39,740 | Standing"
  expect tab.texts(css("tbody td"))[1] == "1"
}

test "a late Pause after the overdraft warning leaves the clock stopped" {
  set_time_limit(2m)
  tab = open_factory(1, days(197))
  tab.click("Sales")
  tab.type("Price", "70")
  tab.click("Launch this chair")
  tab.click("Keep selling")
  pause = tab.bounding_box("Pause")
  wait(1s)
  expect text_of(tab, "#date, #cash") == "22 Jul 1955 | −$200"
  click_at(tab, pause)
  wait(1m)
  expect text_of(tab, "#date, #cash") == "22 Jul 1955 | −$200"
}

// Where Pause and every Stop are.
fn brakes(tab: BrowserTab) -> List<BoundingBox> {
  boxes_of(tab, "Pause") + boxes_of(tab, css("button", showing: "Stop"))
}

// Where the buttons are that spend money, start the clock or give up the factory.
fn hazards(tab: BrowserTab) -> List<BoundingBox> {
  boxes_of(tab, css("button.primary"))
    + boxes_of(tab, css(".panel button:not(.tile)", showing: "$"))
}

fn boxes_of(tab: BrowserTab, target: Str) -> List<BoundingBox> {
  if tab.count(target) == 0 { [] } else { tab.bounding_boxes(target) }
}

fn expect_no_hazard_at(tab: BrowserTab, places: [BoundingBox]) {
  for hazard in hazards(tab) { expect places.filter(place => place.overlaps(hazard)) == [] }
}

// In factory 1, one of these lasts long enough to run from the overdraft to bankruptcy.
const sturdy: List<Move> = [
  :choose(:oak), :choose(:dovetail), :choose(:plywood), :load(0), :load(1),
]

// Each way that the clock stops by itself, as a game that's a few days short of it.
fn ways_to_stop() -> List<(Seed, List<Move>)> {
  [
    (2, samples(4) + days(32)),              // The last sample breaks.
    (1, days(190) + samples(4) + days(2)),   // A test runs into the overdraft,
    (1, days(190) + sturdy + days(104)),     // and then past it.
    (1, days(190) + launch(:cafes, 70, 3)),  // So do a model's first days.
    (1, days(290) + launch(:cafes, 70, 3)),
    (2, launch(:schools, 60, 2) + days(350)),  // A model's year ends,
    (1, ten_years()),                          // or the lease does.
    (1, ten_years() + days(1_400)),            // The last warranty runs out.
  ]
}

test "however the clock stops, no hazard takes the place of Pause or a Stop" {
  set_time_limit(4m)
  (seed, moves) = ways_to_stop()[each(0..ways_to_stop().size)]
  tab = open_factory(seed, moves)
  tab.resize(each(1280, 1000, 390), 800)
  tab.click(css(".primary.clock"))
  places = brakes(tab)
  expect tab.is_enabled("Pause")
  wait(3s)
  expect_no_hazard_at(tab, places)
  is_same_screen = tab.count(css("dialog[open], .verdict")) == 0
  if is_same_screen { expect brakes(tab) == places }

  stopped = text_of(tab, "#date, #cash")
  for place in (places + places).filter(box => box.y + box.height < 800.0) { click_at(tab, place) }
  wait(1m)
  expect text_of(tab, "#date, #cash") == stopped
}

// The lab gives way to the ending. If that's a shorter page, the browser scrolls back to fit it.
test "an ending puts no hazard where Pause or a Stop was, however far the lab was scrolled" {
  set_time_limit(4m)
  years = ten_years()
  rigs = List.filled(6, Move.buy_rig)
  ending = each("Wait for the post", "Open another factory")
  moves = if ending == "Wait for the post" {
    years[..years.size - 30] + [Move.withdraw] + rigs + [Move.load(0)]
  } else {
    rigs + days(115) + sturdy + days(104)
  }

  tab = open_factory(1, moves)
  (width, height) = each((1920, 1080), (1024, 768), (820, 1180), (390, 800))
  tab.resize(width, height)
  tab.click("Keep testing")
  tab.scroll_by(css("html"), 0.0, 5_000.0)
  (places, top) = (brakes(tab), page_top(tab))
  wait(3s)

  // Where the browser has to scroll back, the button is still out of sight. Where it doesn't, the
  // button is on another part of the page.
  button = tab.bounding_box(ending)
  slip = page_top(tab) - top
  expect slip == 0.0 or button.y + button.height <= 0.0
  expect_no_hazard_at(tab, places.map(box => BoundingBox { ..box, y: box.y + slip }))
}

test "Pause stays put as the months go by, and the first refunds come in" {
  set_time_limit(4m)
  tab = open_factory(2, launch(:schools, 60, 2))
  tab.resize(each(1280, 1024, 820, 512, 390, 320), 800)
  tab.click("Keep selling")
  pause = tab.bounding_box("Pause")
  for _ in 0..11 {
    wait(1s)
    expect tab.bounding_box("Pause") == pause
  }

  expect tab.is_visible(css("[role=tab] .badge"))
}

// The same as `brakes`, but on the page and not in the window, which a click may scroll.
fn brakes_on_page(tab: BrowserTab) -> List<(Int, Int)> {
  top = page_top(tab)
  brakes(tab).map(box => (box.x.to_int_clamped(), (box.y - top).to_int_clamped()))
}

test "nothing that's done in the lab moves Pause or a Stop" {
  set_time_limit(4m)
  tab = open_factory(1)
  tab.resize(each(1280, 1024, 390, 320), 800)
  var steps = List.filled(6, css("header button", showing: "Buy a rig"))
  steps += [css(".primary.clock"), "Pause", rig_button(2, "Stop")]
  for part in Part.all.filter(part => part.since == 1955) {
    steps.push("{part.label}, ${part.cost}")
  }

  steps += [rig_button(2, "Load"), "Stop all", css(".primary.clock")]
  var places = brakes_on_page(tab)
  for step in steps {
    tab.click(step)
    now = brakes_on_page(tab)
    expect now.size == 2 + tab.count(css(".rigs li")) and now[..places.size] == places
    expect_no_hazard_at(tab, brakes(tab))
    places = now
  }
}

test "a button that's pressed over and over keeps the keyboard, and never undoes its own work" {
  set_time_limit(4m)
  (control, outcome) = each(
    ("Pause", "$39,740 | Standing | Empty"),
    ("Stop all", "$39,740 | Empty | Empty"),
    (rig_button(1, "Stop"), "$39,740 | Empty | Empty"),
    (rig_button(2, "Load"), "$39,480 | Standing | Standing"),
    (css(".primary.clock"), "$39,740 | Standing | Empty"),
    (css("header button", showing: "Buy a rig"), "$24,740 | Standing | Empty"),
  )

  tab = open_factory(1, [:load(0)])
  tab.click("Keep testing")
  tab.focus(control)
  place = tab.bounding_box(css(":focus"))
  for _ in 0..10 { tab.press("enter") }
  expect text_of(tab, "#cash, .rigs li:nth-child(-n+2) .state") == outcome
  expect tab.bounding_boxes(css("button:focus:enabled")) == [place]

  wait(1.1s)
  is_stopped = control == "Pause" or not tab.is_visible("Standing")
  expect text_of(tab, "#date") == if is_stopped { "1 Jan 1955" } else { "6 Jan 1955" }
}
