// Which part of the factory is on the screen.
pub table Room | label: Str {
  lab          | "Test lab"
  sales        | "Sales"
}

pub var room = Room.lab

pub fn go_to(next: Room) {
  @room = next
  @is_reviewing = false
  Window.scroll_to("top")
}

pub var is_reviewing = false

pub fn open_review() { @is_reviewing = true }
