// What each move has to do, and to leave alone. `Game.play` is proved to keep all of these.
// They have their own numbers and their own sums, so that a slip in the game isn't repeated here.
// Each `match` names every move, so a new one has to say what it does.
import ./game { Game, Model, Move, Stage }
import ./market { Market }
import ./parts { Design, Part }
import ./warranty { Receipt }
import ./wear

// A game that refused every move would keep all the other promises.
pub spec fn is_allowed(game: Game, move: Move) -> Bool {
  is_testing = game.stage == :testing
  match move {
    :choose(part) => is_testing and game.register.today >= (part.since - 1955) * 360
    :buy_rig => is_testing and game.lab.rigs.size < 10 and cash(game) >= 2_500
    :load(rig) => is_testing
      and 0 <= rig < game.lab.rigs.size
      and not game.lab.is_running(rig)
      and cash(game) >= 10 * parts_cost(game.design)
    :stop(rig) => is_testing and game.lab.is_running(rig)
    :launch(_, _) => is_testing
    :revise(_) | :withdraw => game.stage == :selling
    :pass_day => game.stage is :testing | :selling | :winding_up
  }
}

// A sample gets 400 sittings a day until it's stopped or replaced, a model is launched, or the
// lease ends. Then it's noted as it stands.
pub spec fn runs_the_rigs(was: Game, move: Move, now: Game) -> Bool {
  match move {
    :buy_rig => now.lab.rigs == was.lab.rigs + [none] and now.lab.notebook == was.lab.notebook
    :load(rig) => now.lab.has_loaded(
      was.lab,
      rig,
      was.design,
      wear.build(was.seed, was.design, now.chairs_built),
    )
    :stop(rig) => now.lab.has_cleared(was.lab, rig)
    :launch(_, _) => now.lab.has_cleared_all(was.lab, 0)
    :pass_day if was.stage != :testing => now.lab == was.lab
    :pass_day if has_time_to_sell(now) => now.lab.has_sat(was.lab, 400)
    :pass_day => now.lab.has_cleared_all(was.lab, 400)
    :choose(_) | :revise(_) | :withdraw => now.lab == was.lab
  }
}

// Only choosing a part changes the drawing board. A model is the design that was on the board, and
// it can only change while it's the latest. It can get new terms, and it's forgotten just when it's
// withdrawn no more than 29 days after its launch.
pub spec fn keeps_the_models(was: Game, move: Move, now: Game) -> Bool {
  now.design == (if move is :choose(part) { was.design.using(part) } else { was.design })
    and match move {
      :launch(market, terms) => now.models.last() is some(model)
        and now.models == was.models + [model]
        and (model.design, model.opinion.market, model.terms) == (was.design, market, terms)
        and model.launched_on == was.register.today
        and not model.is_forgotten
      :revise(terms) => was.models.last() is some(model)
        and now.models == was.models.with_item_at(was.models.size - 1, Model { ..model, terms })
      :withdraw => was.models.last() is some(model)
        and now.models == was.models.with_item_at(was.models.size - 1, Model {
          ..model,
          is_forgotten: was.register.today <= model.launched_on + 29,
        })
      :choose(_) | :buy_rig | :load(_) | :stop(_) | :pass_day => now.models == was.models
    }
}

// How many of the parts on the drawing board were in a model that this market hasn't forgotten.
pub spec fn parts_remembered(game: Game, market: Market) -> Int {
  Int(remembers(game, market, game.design.legs))
    + Int(remembers(game, market, game.design.joints))
    + Int(remembers(game, market, game.design.seat))
}

spec fn remembers(game: Game, market: Market, part: Part) -> Bool {
  any model in game.models {
    model.opinion.market == market
      and not model.is_forgotten
      and (model.design.legs == part or model.design.joints == part or model.design.seat == part)
  }
}

// Only a passing day moves the date, sells a chair or brings a refund. So a day of testing uses up
// a day of the lease, and sells nothing.
pub spec fn ships_the_orders(was: Game, move: Move, now: Game) -> Bool {
  if move != :pass_day { return now.register == was.register }
  now.register.today == was.register.today + 1 and ships_what_is_due(was, now)
}

// Every 30 days from its launch, the model on sale ships a month's orders on that day's terms.
pub spec fn ships_what_is_due(was: Game, now: Game) -> Bool {
  today = now.register.today
  shipments = now.register.shipments.size - was.register.shipments.size
  if was.stage == :selling
      and was.models.last() is some(model)
      and (today - model.launched_on) % 30 == 0 {
    receipt = Receipt {
      model: was.models.size - 1,
      sold_on: today,
      terms: model.terms,
      sittings_a_day: model.opinion.market.sittings_a_day,
    }

    shipments == 1
      and now.register.shipments.last() is some(shipment)
      and shipment.receipt == receipt
      and shipment.size() == model.opinion.monthly_orders(model.terms)
  } else {
    shipments == 0
  }
}

// Rigs, samples, chairs and days of the lease are each paid for once, and nothing else costs money.
pub spec fn pays_the_bills(was: Game, move: Move, now: Game) -> Bool {
  (rigs, samples, rent) = match move {
    :buy_rig => (2_500, 0, 0)
    :load(_) => (0, 10 * parts_cost(was.design), 0)
    :pass_day => (0, 0, if was.stage == :winding_up { 0 } else { 200 })
    :choose(_) | :stop(_) | :launch(_, _) | :revise(_) | :withdraw => (0, 0, 0)
  }

  materials = if was.stage == :selling and was.models.last() is some(model) {
    (now.chairs_built - was.chairs_built) * parts_cost(model.design)
  } else {
    0
  }

  now.costs.rigs == was.costs.rigs + rigs
    and now.costs.samples == was.costs.samples + samples
    and now.costs.rent == was.costs.rent + rent
    and now.costs.materials == was.costs.materials + materials
}

spec fn parts_cost(design: Design) -> Int {
  design.legs.cost + design.joints.cost + design.seat.cost
}

pub spec fn cash(game: Game) -> Int {
  spent = game.costs.rigs + game.costs.samples + game.costs.rent + game.costs.materials
  40_000 + game.register.paid_in() - game.register.paid_back() - spent
}

// The stage that follows a move, given the money, the date and the warranties after it.
pub spec fn next_stage(was: Game, move: Move, now: Game) -> Stage {
  between_models = if has_time_to_sell(now) { Stage.testing } else { Stage.winding_up }
  match move {
    :launch(_, _) => :selling
    :withdraw => between_models
    :pass_day if cash(now) < -20_000 => :bankrupt
    :pass_day if was.stage == :selling and has_shipment_to_come(now) => :selling
    :pass_day if between_models == :winding_up and now.register.still_covered() == 0 => :retired
    :pass_day => between_models
    :choose(_) | :buy_rig | :load(_) | :stop(_) | :revise(_) => was.stage
  }
}

// Whatever the moves were, nobody plays on past the overdraft or is closed within it.
pub spec fn obeys_the_bank(game: Game) -> Bool {
  (game.stage == :bankrupt) == (cash(game) < -20_000)
}

// Nor does anyone test or sell past the lease, sell a model for over a year, or close early.
pub spec fn obeys_the_lease(game: Game) -> Bool {
  match game.stage {
    :testing => has_time_to_sell(game)
    :selling => has_shipment_to_come(game)
    :winding_up | :retired => not has_time_to_sell(game)
    :bankrupt => true
  }
}

// The latest model's next shipment falls within a year of its launch, and within the lease.
pub spec fn has_shipment_to_come(game: Game) -> Bool {
  model = game.models.last() else return false
  days = game.register.today - model.launched_on
  0 <= days < 360 and model.launched_on + 30 * (days / 30 + 1) <= 3_600
}

// A shipment in 30 days would still be within the ten years' lease.
spec fn has_time_to_sell(game: Game) -> Bool { game.register.today + 30 <= 3_600 }
