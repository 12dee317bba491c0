// Which part of the factory is on the screen.
import ./session
import ./ticker

pub table Room | label: Str {
  lab          | "Test lab"
  sales        | "Sales"
  returns      | "Returns"
  books        | "Books"
}

pub var room = Room.lab
pub var is_reviewing = false

// The position of the model that the returns desk shows.
pub var model = 0

// Leaving a room stops the clock, so that time never runs out of sight of its Pause button.
pub fn go_to(next: Room) {
  ticker.pause()
  @room = next
  @is_reviewing = false
  Window.scroll_to("top")
}

pub fn open_review() { @is_reviewing = true }

pub fn inspect(position: Int) {
  @model = position
  go_to(:returns)
}

pub fn start_over() {
  session.start_over()
  @model = 0
  go_to(:lab)
}

pub fn catch_up() {
  session.catch_up()
  @model = 0
  go_to(:lab)
}
