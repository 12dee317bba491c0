// The questions that come before a step that can't be undone.
import widgets/dialog
import ./new_factory
import ./rules/next_shipment { NextShipment, next_shipment }
import ./session
import ./ticker
import ./views/words { dollars }

pub table Question | title: Str                 | accept: Str {
  withdraw         | "Stop selling this model?" | "Withdraw it"
  start_over       | "Open a new factory?"      | "Start over"
}

const forgetting = "Since it hasn't shipped yet, buyers will forget this model."

fn Question.detail(self) -> Text {
  match self {
    :withdraw => "The next shipment won't be sent. {describe(next_shipment(session.factory))} "
      + "The chairs that you've sold keep their warranties."
      + if session.factory.would_be_forgotten() { " {forgetting}" } else { "" }
    :start_over => "This one will be lost, and the next has different suppliers."
  }
}

fn describe(shipment: NextShipment) -> Text {
  orders = if shipment.chairs == 0 {
    "there are no orders"
  } else {
    "it's {shipment.chairs.with_noun("chair", "chairs")} for {dollars(shipment.sales)}"
  }

  "It's due in {shipment.days_to_go.with_noun("day", "days")}, and on today's terms {orders}."
}

pub action ask(question: Question) {
  skip if running

  ticker.pause()
  is_accepted = await dialog.confirm(
    question.title,
    detail: question.detail(),
    accept: question.accept,
    is_destructive: question == :start_over,
  )

  if not is_accepted { return }
  match question {
    :withdraw => ticker.play(:withdraw)
    :start_over => new_factory.open()
  }
}
