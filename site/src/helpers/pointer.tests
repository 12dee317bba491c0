// A mouse or a finger that goes by places in the window. A test that uses these runs in Chromium.
import test_tabs { BoundingBox, BrowserTab, css }

// A place in the window, in pixels from its top left corner.
pub data Spot { x: F64, y: F64 }

pub fn Spot.plus(self, right: F64, down: F64) -> Spot { Spot { x: @x + right, y: @y + down } }

pub fn middle(box: BoundingBox) -> Spot {
  Spot { x: box.x + box.width / 2.0, y: box.y + box.height / 2.0 }
}

pub fn middle_of(tab: BrowserTab, target: Str) -> Spot { middle(tab.bounding_box(target)) }

pub fn page_top(tab: BrowserTab) -> F64 { tab.bounding_box(css("html")).y }

// Scrolls until the target's top is so far down the window, or as near to that as the page goes.
pub fn scroll_until(tab: BrowserTab, target: Str, top: F64) {
  tab.scroll_by(css(".masthead"), 0.0, tab.bounding_box(target).y - top)
}

// The page or its open dialog, and where this spot is in that.
fn in_front(tab: BrowserTab, spot: Spot) -> (Text, F64, F64) {
  front = if tab.count(css("dialog[open]")) == 0 { css("html") } else { css("dialog[open]") }
  origin = tab.bounding_box(front)
  (front, spot.x - origin.x, spot.y - origin.y)
}

pub fn hover_at(tab: BrowserTab, spot: Spot) {
  (front, x, y) = in_front(tab, spot)
  tab.point_at(front, x, y)
}

// Clicks or taps whatever is now at this spot.
pub fn press_at(tab: BrowserTab, spot: Spot, is_touch: Bool = false) {
  if is_touch { return swipe(tab, [spot]) }
  hover_at(tab, spot)
  tab.pointer_down()
  tab.pointer_up()
}

// Puts a finger on the first spot, and slides it through the others.
pub fn slide(tab: BrowserTab, path: [Spot]) {
  (front, x, y) = in_front(tab, path[0])
  tab.finger_down(front, x, y)
  for spot in path[1..] { tab.finger_move(css("html"), spot.x, spot.y - page_top(tab)) }
}

// The same, and then lifts it. A path of one spot is a tap.
pub fn swipe(tab: BrowserTab, path: [Spot]) {
  slide(tab, path)
  tab.finger_up()
}
