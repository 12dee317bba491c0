// Which room of the factory is on the screen.
import ./double_press
import ./session
import ./ticker

pub table Room | label: Str {
  lab          | "Test lab"
  sales        | "Sales"
  returns      | "Returns"
  books        | "Books"
}

var chosen = Room.lab

// The lab is shut whenever the crew isn't in it.
pub live is_lab_open = session.stage == :testing
pub live room = if @chosen == :lab and not @is_lab_open { Room.sales } else { @chosen }

// The position of the model that the returns desk shows.
pub var model = 0

// Leaving a room stops the clock, so that time never runs out of sight of its Pause button.
pub fn go_to(next: Room) {
  ticker.pause()
  ticker.dismiss_review()
  @chosen = next
  show_new_screen()
}

pub fn inspect(position: Int) {
  @model = position
  go_to(:returns)
}

// Goes to where a game opens, once another game has taken this one's place.
pub fn reset() {
  @model = 0
  go_to(:lab)
}

// A new screen is shown from its top, and doesn't take the second half of a double press.
pub fn show_new_screen() {
  Window.scroll_to("top")
  double_press.note_navigation()
}
