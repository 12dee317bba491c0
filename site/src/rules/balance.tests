// Whole games, played by simple strategies, to check that testing is worth its cost.
import ./forecast { Forecast, promised_sittings }
import ./game { Game, pass_days }
import ./market { Market }
import ./parts { Slot }
import ./survival { Curve }
import ./warranty { Terms, Years }
import ./wear { Seed }

data Strategy { test_days: Int, rigs: Int = 4, blind_years: Years = 1 }

fn choose_popular_parts(edit game: Game, market: Market) {
  for slot in Slot.all {
    on_sale = slot.choices().filter(part => game.allows(:choose(part)))
    best = on_sale.max_by(part => 3 * market.appeal(part) - 2 * part.cost) else continue
    _ = game.play(:choose(best))
  }
}

// Promises no more than the tests have reached, or than the strategy will risk without them.
fn best_terms(game: Game, market: Market, strategy: Strategy) -> Terms {
  curve = Curve(game.lab.results(game.design))
  opinion = game.opinion(market)
  var offers = List<Terms>()
  for years in 1..=10 {
    if years > strategy.blind_years and promised_sittings(market, years) > curve.reach { break }
    for price in 20..=300 by 5 { offers.push(Terms { price, years }) }
  }

  offers.max_by(terms => Forecast(game.design, opinion, terms, 12, curve).as_tested.profit)
    else panic("no offers")
}

fn final_cash(seed: Seed, strategy: Strategy) -> Int {
  var game = Game(seed)
  while game.stage == :testing {
    market = Market.all[game.models.size % 3]
    choose_popular_parts(edit game, market)
    for _ in game.lab.rigs.size..strategy.rigs { _ = game.play(:buy_rig) }
    if strategy.test_days > 0 {
      for rig in game.lab.free_rigs() { _ = game.play(:load(rig)) }
    }

    for _ in 0..strategy.test_days {
      if not game.lab.is_idle() { pass_days(edit game, 1) }
    }

    _ = game.play(:launch(market, best_terms(game, market, strategy)))
    while game.stage == :selling { pass_days(edit game, 1) }
  }

  pass_days(edit game, 3_630)
  expect game.is_over()
  game.cash()
}

fn average_cash(strategy: Strategy) -> Int {
  List.filled_by(8, seed => final_cash(seed, strategy)).sum() / 8
}

test "some testing beats none, and beats too much" {
  set_time_limit(2m)
  sensible = average_cash(Strategy { test_days: 70, rigs: 8 })
  expect sensible > 300_000
  expect sensible > average_cash(Strategy { test_days: 180, rigs: 8 })
  for years in [1, 3, 5] {
    expect sensible > average_cash(Strategy { test_days: 0, blind_years: years })
  }

  expect average_cash(Strategy { test_days: 0, blind_years: 10 }) < 0
}
