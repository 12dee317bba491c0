// What the model on sale will ship next, if its terms stay as they are.
import ./calendar { days_a_month }
import ./game { Game }
import ./promises

pub data NextShipment { days_to_go: Int, chairs: Int, sales: Int }

pub fn next_shipment(game: Game) -> NextShipment {
  require game.stage == :selling
  claim if promises.obeys_the_lease(game) { 1 <= result.days_to_go <= 30 }

  model = game.on_sale()
  chairs = model.opinion.monthly_orders(model.terms)
  NextShipment {
    days_to_go: days_a_month - (game.today() - model.launched_on) % days_a_month,
    chairs,
    sales: chairs * model.terms.price,
  }
}

// Each day brings that same shipment a day nearer and sends nothing else, until it goes out just as
// it was described. Only the bank can stop it.
pub proof fn goes_out_as_described(was: Game, now: Game) {
  require was.stage == :selling and promises.obeys_the_lease(was)

  // `Game.play` is proved to keep these as a day passes.
  require promises.ships_the_orders(was, :pass_day, now)
  require promises.keeps_the_models(was, :pass_day, now)
  require now.stage == promises.next_stage(was, :pass_day, now)

  spec due = next_shipment(was)
  spec sent = now.register.shipments.size - was.register.shipments.size
  claim if due.days_to_go == 1 {
    sent == 1
      and now.register.shipments.last() is some(shipment)
      and (shipment.size(), shipment.sales()) == (due.chairs, due.sales)
  }

  claim if due.days_to_go > 1 { sent == 0 and now.stage is :selling | :bankrupt }
  claim if due.days_to_go > 1 and now.stage == :selling {
    next_shipment(now) == NextShipment { ..due, days_to_go: due.days_to_go - 1 }
  }
}
