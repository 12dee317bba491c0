// Which part of the factory is on the screen.
import widgets/dialog
import ./double_press
import ./rules/next_shipment { NextShipment, next_shipment }
import ./session
import ./ticker
import ./views/words { dollars }

pub table Room | label: Str {
  lab          | "Test lab"
  sales        | "Sales"
  returns      | "Returns"
  books        | "Books"
}

pub var room = Room.lab
pub var is_reviewing = false

// The position of the model that the returns desk shows.
pub var model = 0

// Leaving a room stops the clock, so that time never runs out of sight of its Pause button.
pub fn go_to(next: Room) {
  ticker.pause()
  @room = next
  @is_reviewing = false
  Window.scroll_to("top")
  double_press.note_navigation()
}

pub fn open_review() { @is_reviewing = true }

pub fn inspect(position: Int) {
  @model = position
  go_to(:returns)
}

pub fn start_over() {
  session.start_over()
  @model = 0
  go_to(:lab)
}

// The steps that can't be undone, and so are asked about first.
pub table Question | title: Str                 | accept: Str {
  withdraw         | "Stop selling this model?" | "Withdraw it"
  start_over       | "Open a new factory?"      | "Start over"
}

const forgetting = "Since it hasn't shipped yet, buyers will forget this model."

fn Question.detail(self) -> Text {
  match self {
    :withdraw => "The next shipment won't be sent. {describe(next_shipment(session.factory))} "
      + "The chairs that you've sold keep their warranties."
      + if session.factory.would_be_forgotten() { " {forgetting}" } else { "" }
    :start_over => "This one will be lost, and the next has different suppliers."
  }
}

fn describe(shipment: NextShipment) -> Text {
  orders = if shipment.chairs == 0 {
    "there are no orders"
  } else {
    "it's {shipment.chairs.with_noun("chair", "chairs")} for {dollars(shipment.sales)}"
  }

  "It's due in {shipment.days_to_go.with_noun("day", "days")}, and on today's terms {orders}."
}

pub action ask(question: Question) {
  skip if running

  ticker.pause()
  is_accepted = await dialog.confirm(
    question.title,
    detail: question.detail(),
    accept: question.accept,
    is_destructive: question == :start_over,
  )

  if not is_accepted { return }
  match question {
    :withdraw => ticker.play(:withdraw)
    :start_over => start_over()
  }
}

pub fn catch_up() {
  // A question that's still open was about the game as it used to be.
  ask.stop()
  session.catch_up()
  @model = 0
  go_to(:lab)
}
