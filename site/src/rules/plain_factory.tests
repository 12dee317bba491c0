// The game's rules, written a second time as plainly as they can be, to play beside the real game.
// It has its own numbers, and borrows only the catalog, `wear.build`, the formula for demand and
// the curve of a plain list of chairs, which survival.tests checks.
import random { Rng }
import ./books { Books }
import ./by_parts { ByParts }
import ./game { Game, Model, Move, Stage }
import ./knowledge { Evidence, Knowledge }
import ./market { Market, Opinion }
import ./parts { Design, Part, Slot, first_design }
import ./refunds
import ./report { ModelTotals }
import ./survival { Curve, one_by_one }
import ./warranty { Terms }
import ./wear { Chair, Observation, Seed }

// Every test that was ever started. `rig` is none once its sample has been taken off.
data Trial { design: Design, chair: Chair, rig: Int?, seen: Observation }

// One chair that was sold. It's covered up to and including `last_day`.
data Sale { model: Int, chair: Chair, price: Int, sold_on: Int, breaks_on: Int, last_day: Int }

data Factory {
  seed: Seed,
  stage: Stage = :testing,
  design: Design = first_design,
  rigs: Int = 4,
  trials: List<Trial> = [],
  models: List<Model> = [],
  offered: Set<(Market, Part)> = Set(),
  sales: List<Sale> = [],
  refunds_by_day: Map<Int, Int> = Map(),
  books: Books = Books {},
  history: List<Books> = [Books {}],
  cash: Int = 40_000,
}

fn Factory.next_chair(self) -> Chair { wear.build(@seed, @design, @trials.size + @sales.size + 1) }

fn Factory.is_running(self, rig: Int) -> Bool {
  @trials.any(trial => trial.rig == rig and trial.seen.broken is none)
}

fn Factory.is_refunded(self, sale: Sale) -> Bool {
  sale.breaks_on <= @books.day and sale.breaks_on <= sale.last_day
}

fn Factory.may_come_back(self, sale: Sale) -> Bool {
  @books.day < sale.breaks_on and @books.day < sale.last_day
}

fn Factory.allows(self, move: Move) -> Bool {
  match (@stage, move) {
    (:testing, :choose(part)) => @books.day >= (part.since - 1955) * 360
    (:testing, :buy_rig) => @rigs < 10 and @cash >= 2_500
    (:testing, :load(rig)) =>
      0 <= rig < @rigs and not @is_running(rig) and @cash >= 10 * @design.cost()
    (:testing, :stop(rig)) => @is_running(rig)
    (:testing, :launch(_, _) | :pass_day) => true
    (:selling, :revise(_) | :withdraw | :pass_day) => true
    (:winding_up, :pass_day) => true
    else => false
  }
}

fn Factory.play(edit self, move: Move) {
  match move {
    :choose(part) => @design = @design.using(part)
    :buy_rig => {
      @rigs += 1
      @books.costs.rigs += 2_500
      @cash -= 2_500
    }
    :load(rig) => {
      @take_off(rig)
      chair = @next_chair()
      @trials.push(Trial { design: @design, chair, rig, seen: Observation { sittings: 0 } })
      @books.costs.samples += 10 * @design.cost()
      @cash -= 10 * @design.cost()
    }
    :stop(rig) => @take_off(rig)
    :launch(market, terms) => @launch(market, terms)
    :revise(terms) => @models[@models.size - 1].terms = terms
    :withdraw => {
      edit model = @models[@models.size - 1]
      model.is_forgotten = @books.day <= model.launched_on + 29
      @stage = :testing
    }
    :pass_day => @pass_day()
  }

  if @stage == :testing and @books.day + 30 > 3_600 {
    for edit trial in @trials { trial.rig = none }
    @stage = :winding_up
  }

  if @cash < -20_000 { @stage = :bankrupt }
  if move == :pass_day and @stage == :winding_up {
    if @sales.last_where(sale => @may_come_back(sale)) is none { @stage = :retired }
  }
}

fn Factory.take_off(edit self, rig: Int) {
  for edit trial in @trials {
    if trial.rig == rig { trial.rig = none }
  }
}

fn Factory.results(self, design: Design) -> List<Observation> {
  @trials.filter(trial => trial.design == design).map(trial => trial.seen)
}

fn Factory.launch(edit self, market: Market, terms: Terms) {
  for edit trial in @trials { trial.rig = none }
  repeats = @design.parts().count(part => @offered.has((market, part)))
  percent_returned = 100 * @sales.count(sale => @is_refunded(sale)) / max(@sales.size, 1)
  @models.push(Model {
    design: @design,
    opinion: Opinion(market, @design, repeats, percent_returned),
    launched_on: @books.day,
    longest_test: @results(@design).map(seen => seen.sittings).max() else 0,
    terms,
  })

  @stage = :selling
}

fn Factory.pass_day(edit self) {
  @books.day += 1
  refunds = @refunds_by_day.get(@books.day) else 0
  rent = if @stage == :winding_up { 0 } else { 200 }
  @books.refunds += refunds
  @books.costs.rent += rent
  @cash -= refunds + rent
  for edit trial in @trials {
    if trial.rig is not none { trial.sit_all_day() }
  }

  if @stage == :selling { @sell() }
  if @books.day % 30 == 0 { @history.push(@books) }
}

fn Trial.sit_all_day(edit self) {
  for _ in 0..400 {
    if @seen.broken is not none { return }
    @seen.sittings += 1
    if @seen.sittings == @chair.seat { @seen.broken = :seat }
    if @seen.sittings == @chair.joints { @seen.broken = :joints }
    if @seen.sittings == @chair.legs { @seen.broken = :legs }
  }
}

table daily_sittings(market: Market) -> Int {
  :homes   => 8
  :cafes   => 15
  :schools => 25
}

fn Factory.sell(edit self) {
  model = @models.size - 1
  Model { opinion, launched_on, terms, .. } = @models[model]
  today = @books.day
  if (today - launched_on) % 30 != 0 { return }

  // A market remembers a model's parts once a shipment is due, even if that's empty.
  for part in @design.parts() { @offered.add((opinion.market, part)) }
  for _ in 0..opinion.monthly_orders(terms) {
    chair = @next_chair()
    life = min(min(chair.legs, chair.joints), chair.seat)
    breaks_on = today + life.ceil_div(daily_sittings(opinion.market))
    last_day = today + 360 * terms.years
    @sales.push(Sale { model, chair, price: terms.price, sold_on: today, breaks_on, last_day })
    if breaks_on <= last_day { @refunds_by_day.get_or_insert(breaks_on, 0) += terms.price }
    @books.sales += terms.price
    @books.costs.materials += @design.cost()
    @cash += terms.price - @design.cost()
  }

  if today == launched_on + 360 or today + 30 > 3_600 { @stage = :testing }
}

fn Factory.totals(self, model: Int) -> ModelTotals {
  sold = @sales.filter(sale => sale.model == model)
  refunded = sold.filter(sale => @is_refunded(sale))
  ModelTotals {
    sold: sold.size,
    refunded: refunded.size,
    outstanding: sold.count(sale => @may_come_back(sale)),
    sales: sold.sum(sale => sale.price),
    refunds: refunded.sum(sale => sale.price),
    materials: sold.size * @models[model].design.cost(),
  }
}

fn Factory.sittings_by(self, sale: Sale, day: Int) -> Int {
  (day - sale.sold_on) * daily_sittings(@models[sale.model].opinion.market)
}

fn Factory.last_seen(self, sale: Sale) -> Observation {
  if not @is_refunded(sale) {
    return Observation { sittings: @sittings_by(sale, min(@books.day, sale.last_day)) }
  }

  Chair { legs, joints, seat, .. } = sale.chair
  life = min(min(legs, joints), seat)
  Observation {
    sittings: life,
    broken: if legs == life { :legs } else if joints == life { :joints } else { :seat },
  }
}

// Every chair, tested or sold, whose design is wanted.
fn Factory.chairs(self, is_wanted: fn(Design) -> Bool) -> List<Observation> {
  sold = @sales.filter(sale => is_wanted(@models[sale.model].design))
  @trials.filter(trial => is_wanted(trial.design)).map(trial => trial.seen)
    + sold.map(sale => @last_seen(sale))
}

fn Factory.chairs_with(self, part: Part) -> List<Observation> {
  var chairs = @chairs(design => design.parts().has(part))
  for edit chair in chairs {
    if chair.broken != part.slot { chair.broken = none }
  }

  chairs
}

// The dollars expected, the worst case, and whether a warranty runs past what's known.
fn Factory.to_come(self, model: Int) -> (F64, Int, Bool) {
  covered = @sales.filter(sale => sale.model == model and @may_come_back(sale))
  if covered.is_empty() { return (0.0, 0, false) }
  curve = Curve(@chairs(design => design == @models[model].design))
  var expected = 0.0, is_at_least = false
  for sale in covered {
    (now, end) = (@sittings_by(sale, @books.day), @sittings_by(sale, sale.last_day))
    expected += F64(sale.price) * (1.0 - curve.at(end).share / curve.at(now).share)
    if end > curve.reach and curve.last.share > 0.0 { is_at_least = true }
  }

  (expected, covered.sum(sale => sale.price), is_at_least)
}

// A real game and a plain one, which get the same moves.
data Pair { game: Game, plain: Factory }

fn Pair.new(seed: Seed) -> Pair { Pair { game: Game(seed), plain: Factory { seed } } }

fn Pair.play(edit self, move: Move) {
  is_allowed = @plain.allows(move)
  expect @game.play(move) == is_allowed
  if is_allowed { @plain.play(move) }
  expect (@game.stage, @game.cash(), @game.books()) == (@plain.stage, @plain.cash, @plain.books)
}

// Makes a move, lets some days pass, and then compares all that's too slow to compare daily.
fn Pair.take_turn(edit self, move: Move, days: Int) {
  @play(move)
  for _ in 0..days { @play(:pass_day) }

  expect @game.design == @plain.design and @game.models == @plain.models
  expect @game.history == @plain.history
  expect @game.lab.rigs.size == @plain.rigs
  for rig, sample in @game.lab.rigs {
    expect sample?.seen() == @plain.trials.first_where(trial => trial.rig == rig)?.seen
  }

  for trial in @plain.trials {
    expect in_order(@game.lab.results(trial.design)) == in_order(@plain.results(trial.design))
  }

  expect @game.lab.notes().size == @plain.trials.size
  expect @game.register.outstanding() == @plain.sales.count(sale => @plain.may_come_back(sale))
  for model in 0..@plain.models.size { expect ModelTotals(@game, model) == @plain.totals(model) }
}

fn expect_same(evidence: Evidence, chairs: [Observation]) {
  expect evidence.chairs == chairs.size
  expect evidence.breaks == chairs.count(chair => chair.broken is not none)
  expect evidence.curve.value == Curve(chairs)
}

fn Pair.compare_estimates(self) {
  known = Knowledge(@game)
  for design in Set.of(
    @plain.trials.map(trial => trial.design) + @plain.models.map(model => model.design)
  ) {
    expect_same(known.of_design(design), @plain.chairs(other => other == design))
  }

  for model in 0..@plain.models.size {
    sold = @plain.sales.filter(sale => sale.model == model).map(sale => @plain.last_seen(sale))
    expect in_order(one_by_one(known.model_groups(model))) == in_order(sold)
  }

  parts = Map.of(Part.all, part => (part, known.of_part(part)))
  for part, evidence in parts { expect_same(evidence, @plain.chairs_with(part)) }

  // Each chair counts once in each slot, and each break in only one of them.
  everything = @plain.chairs(_ => true)
  for slot in Slot.all {
    expect slot.choices().sum(part => parts[part].chairs) == everything.size
  }

  expect Part.all.sum(part => parts[part].breaks)
    == everything.count(chair => chair.broken is not none)

  by_parts = ByParts(parts, @plain.design)
  for sittings in 0..=90_000 by 3_000 {
    var share = 1.0, unknown = List<Part>()
    for part in @plain.design.parts() {
      curve = parts[part].curve
      share *= curve.at(min(sittings, curve.reach)).share
      if sittings > curve.reach { unknown.push(part) }
    }

    if share == 0.0 { unknown.clear() }
    expect by_parts.share_at(sittings) == share and by_parts.unknown_at(sittings) == unknown
  }

  for model, to_come in refunds.by_model(known, @game.models.size) {
    (expected, worst, is_at_least) = @plain.to_come(model)
    expect F64(to_come.expected).is_near(expected, 0.500_001)
    expect (to_come.worst, to_come.is_at_least) == (worst, is_at_least)
    expect 0 <= to_come.expected <= worst
  }
}

fn in_order(results: [Observation]) -> List<Observation> {
  results.sorted_by(seen => (seen.sittings, seen.broken.map(slot => Int(slot)) else -1))
}

type Turns = List<(Move, u8)> where it.size <= 30

test "any moves have the same effect in the plain factory" (seed: Seed, turns: Turns) {
  var pair = Pair(seed)
  for (move, days) in turns { pair.take_turn(move, days % 64) }
  pair.compare_estimates()
}

// Random turns seldom withdraw on just these days, or launch to one market again and again.
type Tries = List<(Part, Market, Terms, u8)> where it.size <= 8

test "markets forget the same launches as in the plain factory" (seed: Seed, tries: Tries) {
  var pair = Pair(seed)
  for (part, market, terms, wait) in tries {
    pair.take_turn(:choose(part), 0)
    pair.take_turn(:launch(market, terms), [0, 1, 29, 30, 31, 60][wait % 6])
    pair.take_turn(:withdraw, wait % 5)
  }
}

// The price is halfway between the cost and the most that anyone will pay, and the seed limits the
// warranty, so that some factories last to the end of the lease.
fn random_terms(edit rng: Rng, game: Game, opinion: Opinion) -> Terms {
  years = rng.between(1, 1 + game.seed % 10)
  Terms { price: max((game.design.cost() + opinion.top_price(years)) / 2, 20), years }
}

fn random_turn(edit rng: Rng, game: Game) -> (Move, Int) {
  if game.stage != :testing and game.models.last() is some(model) {
    terms = random_terms(edit rng, game, model.opinion)
    return (if rng.chance(0.2) { :withdraw } else { :revise(terms) }, rng.below(200))
  }

  market = Market.all[rng.below(3)]
  match rng.below(10) {
    0..=1 => (:choose(Part.all[rng.below(Part.all.size)]), 0)
    2 => (:buy_rig, 1)
    3..=6 => (:load(rng.below(6)), rng.below(30))
    7 => (:stop(rng.below(6)), 1)
    else => (:launch(market, random_terms(edit rng, game, game.opinion(market))), rng.below(200))
  }
}

test "whole games end as they do in the plain factory, in each way that they can" {
  set_time_limit(2m)
  var endings = Set<(Stage, Stage)>()
  for seed in 0..60 {
    var pair = Pair(seed), rng = random.new(seed), last_stage = Stage.testing
    while not pair.game.is_over() {
      last_stage = pair.game.stage
      (move, days) = random_turn(edit rng, pair.game)
      pair.take_turn(move, days)
    }

    endings.add((last_stage, pair.game.stage))
  }

  expect endings.has((:winding_up, :retired))
  for stage in [Stage.testing, :selling, :winding_up] { expect endings.has((stage, :bankrupt)) }
}

test "all through a game, the estimates are those of the plain factory" {
  set_time_limit(2m)
  seed = each(0..10)
  var pair = Pair(seed), rng = random.new(seed)
  while not pair.game.is_over() {
    (move, days) = random_turn(edit rng, pair.game)
    pair.take_turn(move, days)
    if rng.chance(0.2) { pair.compare_estimates() }
  }

  pair.compare_estimates()
}
