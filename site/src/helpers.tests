import json
import test_tabs { BoundingBox, BrowserTab, css, open_blank_tab }
import ./rules/game { Move }
import ./rules/market { Market }
import ./rules/save { Save }
import ./rules/warranty { Price, Terms, Years }
import ./rules/wear { Seed }

pub fn days(count: Size) -> List<Move> { List.filled(count, Move.pass_day) }

pub fn launch(market: Market, price: Price, years: Years) -> List<Move> {
  [:launch(market, Terms { price, years })]
}

// Ten models in a row, up to the last day of the lease.
pub fn ten_years() -> List<Move> {
  var moves = List<Move>()
  for year in 0..10 { moves += launch(Market.all[year % 3], 70, 4) + days(360) }
  moves.truncate(moves.size - 1)
  moves
}

pub fn saved_game(seed: Seed, moves: [Move]) -> Text {
  var save = Save(seed)
  for move in moves { save.record(move) }
  json.encode(save)
}

// Opens the page on a saved game.
pub fn open_factory(seed: Seed, moves: [Move] = []) -> BrowserTab {
  tab = open_blank_tab()
  tab.store(:local, "factory", saved_game(seed, moves))
  tab.visit("/")
  tab
}

pub fn open_on_phone(seed: Seed, moves: [Move] = []) -> BrowserTab {
  tab = open_blank_tab()
  tab.add_touch_screen()
  tab.resize(390, 844)
  tab.store(:local, "factory", saved_game(seed, moves))
  tab.visit("/")
  tab
}

// A place in the window, in pixels from its top left corner.
pub data Spot { x: F64, y: F64 }

pub fn Spot.plus(self, right: F64, down: F64) -> Spot { Spot { x: @x + right, y: @y + down } }

pub fn middle(box: BoundingBox) -> Spot {
  Spot { x: box.x + box.width / 2.0, y: box.y + box.height / 2.0 }
}

pub fn middle_of(tab: BrowserTab, target: Str) -> Spot { middle(tab.bounding_box(target)) }

// The page or its open dialog, and where this spot is in that.
fn in_front(tab: BrowserTab, spot: Spot) -> (Text, F64, F64) {
  front = if tab.count(css("dialog[open]")) == 0 { css("html") } else { css("dialog[open]") }
  origin = tab.bounding_box(front)
  (front, spot.x - origin.x, spot.y - origin.y)
}

pub fn hover_at(tab: BrowserTab, spot: Spot) {
  (front, x, y) = in_front(tab, spot)
  tab.point_at(front, x, y)
}

// Clicks or taps whatever is now at this spot.
pub fn press_at(tab: BrowserTab, spot: Spot, is_touch: Bool = false) {
  if is_touch { return swipe(tab, [spot]) }
  hover_at(tab, spot)
  tab.pointer_down()
  tab.pointer_up()
}

pub fn page_top(tab: BrowserTab) -> F64 { tab.bounding_box(css("html")).y }

// Scrolls until the target's top is so far down the window, or as near to that as the page goes.
pub fn scroll_until(tab: BrowserTab, target: Str, top: F64) {
  tab.scroll_by(css(".masthead"), 0.0, tab.bounding_box(target).y - top)
}

// Puts a finger on the first spot, and slides it through the others.
pub fn slide(tab: BrowserTab, path: [Spot]) {
  (front, x, y) = in_front(tab, path[0])
  tab.finger_down(front, x, y)
  for spot in path[1..] { tab.finger_move(css("html"), spot.x, spot.y - page_top(tab)) }
}

// The same, and then lifts it. A path of one spot is a tap.
pub fn swipe(tab: BrowserTab, path: [Spot]) {
  slide(tab, path)
  tab.finger_up()
}

// The texts of all the elements that match, on one line.
pub fn text_of(tab: BrowserTab, selector: Str) -> Text { tab.texts(css(selector)).join(" | ") }

// The button on a rig that has this word on it. Rigs are numbered from 1, as on the page.
pub fn rig_button(number: Int, word: Str) -> Text {
  css(".rigs li:nth-child({number}) button", showing: word)
}

// Loads the first so many rigs.
pub fn samples(count: Size) -> List<Move> { List.filled_by(count, rig => Move.load(rig)) }

// Two years of selling the first design with a leather seat, and then back to the cane one.
pub fn leather_years() -> List<Move> {
  sales = launch(:homes, 100, 5) + days(360) + launch(:cafes, 100, 4) + days(360)
  [Move.choose(:leather)] + sales + [Move.choose(:cane)]
}

// A test of four samples, and then a year in cafés and a year in homes.
pub fn two_models() -> List<Move> {
  samples(4) + days(60) + launch(:cafes, 95, 4) + days(360) + launch(:homes, 95, 6) + days(360)
}

// Moves the keyboard to so many sittings on the chart that's inside this element.
pub fn read_chart_at(tab: BrowserTab, selector: Str, sittings: Int) {
  tab.type(css("{selector} .chart-keys input"), "{sittings / 100}")
}

pub fn offer_to_cafes(tab: BrowserTab, years: Years) {
  tab.click("Sales")
  tab.click("Cafés")
  tab.type("Price", "80")
  tab.type("Warranty", "{years}")
}

// Cafés get 182 chairs for a year. Two years on, 84 have broken, but only 3 under warranty.
pub fn short_warranty() -> List<Move> {
  launch(:cafes, 60, 1) + days(30) + [Move.withdraw] + leather_years()
}

// Tests of two designs, which share only their bolts.
pub fn new_legs_and_seat() -> List<Move> {
  change: List<Move> = [:stop(1), :stop(2), :choose(:steel), :choose(:plywood)]
  samples(3) + days(44) + change + samples(4) + days(60)
}
