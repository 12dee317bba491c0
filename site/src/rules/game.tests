import ./survival { Curve, one_by_one }
import ./wear { Observation, seed_with }

pub fn pass_days(edit game: Game, days: Int) {
  for _ in 0..days { _ = game.play(:pass_day) }
}

// Cafés order 256 of these a month.
const offer = Terms { price: 70, years: 3 }

test "rigs, samples and days of testing are all paid for" {
  var game = Game(1)
  expect game.play(:buy_rig) and game.play(:load(4))
  expect not game.play(:load(4)) and not game.play(:load(5)) and not game.play(:stop(-1))
  pass_days(edit game, 10)
  expect game.cash() == 40_000 - 2_500 - 260 - 2_000
}

test "there's room for ten rigs, and nothing is bought on credit" {
  var game = Game(1)
  for _ in 0..6 { expect game.play(:buy_rig) }
  expect not game.play(:buy_rig)

  game = Game(1)
  pass_days(edit game, 199)
  expect not game.play(:buy_rig) and not game.play(:load(0))
}

test "a launch stops the tests, and sells for twelve months" {
  var game = Game(1)
  expect game.play(:load(0))
  pass_days(edit game, 5)
  expect game.play(:launch(:cafes, offer)) and game.lab.is_idle()
  pass_days(edit game, 359)
  expect game.stage == :selling and game.books().sales == 11 * 256 * 70
  pass_days(edit game, 1)
  expect game.stage == :testing and game.books().sales == 12 * 256 * 70
  expect game.costs.materials == 12 * 256 * 26
  expect game.lab.results(first_design).map(seen => seen.sittings) == [2_000]
  expect (game.opinion(:cafes).boredom, game.opinion(:homes).boredom) == (18, 0)
}

// An overdraft would stop the clock partway through the README's example.
test "the README's first chair sells out its year in credit, in any factory" (
  seed: Seed,
  days: u8,
) {
  var game = Game(seed)
  for rig in 0..4 { expect game.play(:load(rig)) }
  pass_days(edit game, days % 64)
  expect game.play(:launch(:cafes, Terms { price: 80, years: 3 }))
  for _ in 0..360 { expect game.play(:pass_day) and game.cash() >= 0 }
  expect game.stage == :testing and game.books().sales == 203_520
}

test "new terms are only for later sales" {
  var game = Game(1)
  expect game.play(:launch(:cafes, offer))
  pass_days(edit game, 30)
  expect game.play(:revise(Terms { price: 50, years: 1 }))
  pass_days(edit game, 30)
  expect game.register.shipments.map(shipment => shipment.receipt.terms.years) == [3, 1]
}

expect not Game(1).allows(:choose(:hairpin))

test "the bank closes the factory on the day that it passes the overdraft" {
  var game = Game(1)
  pass_days(edit game, 300)
  expect game.stage == :testing and game.cash() == -20_000
  pass_days(edit game, 5)
  expect game.stage == :bankrupt and game.today() == 301
}

expect months_of_sales(3_240) == 12 and months_of_sales(3_241) == 11 and months_of_sales(3_571) == 0

test "chairs wear out in customers' hands as they did on the rigs" {
  var game = Game(each(1, 2, 3))
  game.costs.rent = -1_000_000  // This pays for far more samples than a player could.
  while game.lab.notebook.size < 200 {
    for rig in game.lab.free_rigs() { expect game.play(:load(rig)) }
    _ = game.play(:buy_rig)
    expect game.play(:pass_day)
  }

  on_rigs = Curve(game.lab.results(first_design))
  expect game.play(:launch(:schools, Terms { price: 30, years: 10 }))
  pass_days(edit game, 30)
  expect game.play(:withdraw)
  pass_days(edit game, 1_200)
  in_schools = Curve(one_by_one(game.register.shipments[0].groups()))
  for sittings in 0..30_000 by 1_000 {
    expect in_schools.at(sittings).share.is_near(on_rigs.at(sittings).share, 0.12)
  }
}

test "customers get the very next chairs off the line, duds and all" {
  seed = seed_with(:cane, :duds)
  var game = Game(seed)
  expect game.play(:load(0)) and game.play(:launch(:cafes, offer))
  pass_days(edit game, 70)

  // The sample was chair 1. The two shipments have had 40 and 10 days of 15 sittings.
  first = List.filled_by(256, i => wear.build(seed, first_design, 2 + i).after(600))
  second = List.filled_by(256, i => wear.build(seed, first_design, 258 + i).after(150))
  expect (first + second).any(seen => seen.sittings < 100)
  sold = game.register.shipments.map(shipment => one_by_one(shipment.groups()))
  expect sold.map(chairs => chairs.map(seen => seen.sittings))
    == [first, second].map(chairs => chairs.map(seen => seen.sittings).sorted())
}

test "new terms are for the model on sale, and not for an earlier one" {
  var game = Game(1)
  cheaper = Terms { price: 50, years: 1 }
  expect game.play(:launch(:homes, offer)) and game.play(:withdraw)
  expect game.play(:launch(:cafes, offer)) and game.play(:revise(cheaper))
  pass_days(edit game, 30)
  expect game.models.map(model => model.terms) == [offer, cheaper]
  expect game.register.shipments.map(shipment => shipment.receipt.terms) == [cheaper]
}

test "a market forgets a model that's withdrawn up to 29 days after its launch, ordered or not" {
  var game = Game(1)
  days = each(0, 1, 29, 30, 31, 60)
  pass_days(edit game, 45)
  expect game.play(:launch(:cafes, each(offer, Terms { price: 300, years: 1 })))
  pass_days(edit game, days)
  expect game.would_be_forgotten() == (days <= 29) and game.play(:withdraw)

  // The day on which it would have shipped changes nothing.
  for _ in 0..2 {
    expect game.opinion(:cafes).boredom == if days <= 29 { 0 } else { 18 }
    pass_days(edit game, 30)
  }
}

test "a forgotten model doesn't wipe out an earlier one's parts, or the record of returns" {
  var game = Game(2)
  expect game.play(:launch(:schools, Terms { price: 60, years: 2 }))
  pass_days(edit game, 500)
  before = Market.all.map(market => game.opinion(market))
  expect before.map(opinion => opinion.boredom) == [0, 0, 18] and before[0].distrust > 0
  for market in Market.all {
    expect game.play(:launch(market, offer)) and game.play(:withdraw)
  }

  expect Market.all.map(market => game.opinion(market)) == before
}

test "the notebook and the rigs are still there after a model is withdrawn" {
  var game = Game(1)
  expect game.play(:buy_rig) and game.play(:load(4))
  pass_days(edit game, 5)
  expect game.play(:launch(:cafes, offer)) and game.play(:withdraw)
  expect game.lab.results(first_design) == [Observation { sittings: 2_000 }]
  expect game.lab.rigs.size == 5
}

test "a test runs on while other rigs are bought, loaded and stopped, and parts are chosen" {
  var game = Game(1)
  expect game.play(:load(0)) and game.play(:load(1))
  pass_days(edit game, 2)
  expect game.play(each(Move.buy_rig, Move.load(2), Move.stop(1), Move.choose(:oak)))
  pass_days(edit game, 3)
  expect game.lab.rigs[0]?.seen() == Observation { sittings: 2_000 }
}

// A factory that has done nothing until this day, and has $40,000 then.
fn idle_until(seed: Seed, day: Int) -> Game {
  var game = Game(seed)
  game.costs.rent = -200 * day
  pass_days(edit game, day)
  game
}

test "the end of the lease takes the samples off their rigs, and notes them as survivals" {
  var game = idle_until(1, 3_568)
  expect game.play(:load(0))
  pass_days(edit game, 2)
  expect game.stage == :testing and game.lab.is_busy(0)
  pass_days(edit game, 1)
  expect game.stage == :retired and game.lab.rigs.all(rig => rig is none)
  expect game.lab.notebook.map(note => note.seen) == [Observation { sittings: 1_200 }]
}

test "refunds can still sink a factory that's winding up" {
  var game = idle_until(2, 3_240)
  expect game.play(:launch(:homes, Terms { price: 70, years: 10 }))
  pass_days(edit game, 360)
  expect game.stage == :winding_up
  while game.cash() >= -20_000 { expect game.stage == :winding_up and game.play(:pass_day) }
  expect game.stage == :bankrupt and not game.play(:pass_day)
}
