// Which part of the factory is on the screen.
pub table Room | label: Str {
  lab          | "Test lab"
  sales        | "Sales"
}

pub var room = Room.lab

pub fn go_to(next: Room) {
  @room = next
  Window.scroll_to("top")
}
