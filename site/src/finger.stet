// Tells a finger that taps or drags sideways from one that scrolls the page, or may be about to.
import browser

// A browser has chosen whether to scroll by the time that a finger has gone this many pixels.
const slack = 15.0

data Landing { id: Int, x: F64, y: F64, stops_a_scroll: Bool }

// What the latest finger is doing. A scroll goes on after the lift, until the page comes to rest.
type Gesture = lifted | resting(Landing) | dragging | swiping | scrolling

var gesture = Gesture.lifted

pub live is_dragging = @gesture is :dragging
pub live is_tapping = @gesture is :resting(landing) and not landing.stops_a_scroll

fn land(event: browser.PointerEvent) {
  (id, x, y) = (event.pointer_id, event.client_x, event.client_y)
  @gesture = :resting(Landing { id, x, y, stops_a_scroll: @gesture is :scrolling })
}

fn follow(event: browser.PointerEvent) {
  :resting(landing) = @gesture else return
  (across, down) = (event.client_x - landing.x, event.client_y - landing.y)
  if event.pointer_id == landing.id and across.abs() > down.abs() and across.hypot(down) > slack {
    @gesture = :dragging
  }
}

task watch {
  window.on_pointerdown(event => land(event))
  window.on_pointermove(event => follow(event), capture: true)
  window.on_pointerup(_ => @gesture = :lifted)

  // The browser cancels a pointer that it takes over to scroll.
  window.on_pointercancel(_ => @gesture = :swiping, capture: true)
  window.on_scroll(_ => if @gesture is :swiping { @gesture = :scrolling }, capture: true)
  window.on_scrollend(_ => if @gesture is :scrolling { @gesture = :lifted }, capture: true)
}
