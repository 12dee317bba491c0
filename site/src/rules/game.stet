// A whole factory. Only a move changes it, so a seed and a list of moves make a saved game.
import json { Json }
import ./books { Books, Costs, overdraft, rent_a_day, rig_price }
import ./calendar { closing_day, days_a_month, year_of }
import ./lab { Lab }
import ./market { Market, Opinion }
import ./parts { Design, Part, first_design }
import ./promises
import ./warranty { Register, Terms }
import ./wear { Chair, Seed }

const first_rigs = 4
pub const most_rigs = 10
const months_on_sale = 12

// There's one crew, which either tests or builds. While `winding_up`, the factory has closed and
// its last warranties are running out.
pub type Stage = testing | selling | winding_up | retired | bankrupt

pub type Move =
  | choose(Part)
  | buy_rig
  | load(rig: Int)
  | stop(rig: Int)
  | launch(Market, Terms)
  | revise(Terms)
  | withdraw
  | pass_day

pub Move is Json

// A design that has been launched. Its `terms` are only for the sales still to come. Its market
// forgets it if it's withdrawn before its first shipment is due.
pub data Model {
  design: Design,
  opinion: Opinion,
  launched_on: Int,
  longest_test: Int,
  terms: Terms,
  is_forgotten: Bool = false,
}

// `history` has the books as they stood at the start of each month.
pub type Game {
  pub readonly seed: Seed,
  pub readonly stage: Stage = :testing,
  pub readonly design: Design = first_design,
  pub readonly lab: Lab,
  pub readonly register: Register,
  pub readonly models: List<Model> = [],
  pub readonly history: List<Books>,
  pub readonly costs: Costs = Costs {},
  pub readonly chairs_built: Size = 0,
}
  claim if @stage == :selling { @models.size > 0 }
  // The chairs on the rigs and those that were sold all come from one wear model.
  claim every rig in @lab.rigs {
    if rig is some(sample) { sample.is_genuine(@seed) }
  }
  claim every shipment in @register.shipments {
    shipment.receipt.model < @models.size
      and shipment.is_genuine(@seed, @models[shipment.receipt.model].design)
  }
  // Each chair that's been built went to just one test or customer, so none is picked out or
  // reused.
  claim every serial: Size {
    @lab.uses_of(serial) + @register.uses_of(serial) == Int(1 <= serial <= @chairs_built)
  }
  // No model that has sold a chair is ever forgotten. That's because none ships in its first 30
  // days, and only one that's off sale can be forgotten.
  claim every shipment in @register.shipments {
    not @models[shipment.receipt.model].is_forgotten
      and shipment.receipt.sold_on >= @models[shipment.receipt.model].launched_on + 30
  }
  claim if @stage == :selling and @models.last() is some(model) {
    not model.is_forgotten and model.launched_on <= @register.today
  }
  // No test runs for free while a model is on sale, or after the lease.
  claim if @stage is :selling | :winding_up | :retired {
    every rig in @lab.rigs { rig is none }
  }
  // Nobody gets to retire while a customer still has a warranty.
  claim if @stage == :retired { @register.still_covered() == 0 }
  // No move changes the wear model, or the terms of a chair that's been sold.
  claim every method { @seed == old @seed and @register.continues(old @register) }
  // No move loses a rig, or loses or rewrites a note.
  claim every method { @lab.continues(old @lab) }
  // These hold of a new game and so after every move, though not partway through a day.
  claim every pub method {
    if promises.obeys_the_bank(old self) { promises.obeys_the_bank(self) }
  }
  claim every pub method {
    if promises.obeys_the_lease(old self) { promises.obeys_the_lease(self) }
  }

pub fn Game.new(seed: Seed) -> Game {
  claim result.seed == seed and result.stage == :testing and promises.cash(result) == 40_000
  claim promises.obeys_the_bank(result) and promises.obeys_the_lease(result)

  Game { seed, lab: Lab(first_rigs), register: Register(), history: [Books {}] }
}

pub fn Game.today(self) -> Int { @register.today }

pub fn Game.books(self) -> Books {
  Books { day: @today(), sales: @register.sales(), refunds: @register.refunds(), costs: @costs }
}

pub fn Game.cash(self) -> Int {
  claim result == promises.cash(self)

  @books().cash()
}

pub fn Game.is_over(self) -> Bool { @stage is :retired | :bankrupt }

// The position of the last model to be launched. If a model is on sale, that's the one.
pub fn Game.latest(self) -> Size {
  require not @models.is_empty()

  @models.size - 1
}

pub fn Game.on_sale(self) -> read Model {
  require @stage == :selling

  @models[@latest()]
}

// A model sells for a year, or until the lease ends.
pub fn months_of_sales(launched_on: Int) -> Int {
  min(months_on_sale, (closing_day - launched_on) / days_a_month)
}

// What a market would make of the design on the drawing board, if it were launched today.
pub fn Game.opinion(self, market: Market) -> Opinion {
  claim result.boredom == 6 * promises.parts_remembered(self, market)

  @opinion_given(market, @models.filter(model => not model.is_forgotten))
}

// The same, if these were the models that buyers remembered.
pub fn Game.opinion_given(self, market: Market, remembered: [Model]) -> Opinion {
  earlier = remembered.filter(model => model.opinion.market == market)
  repeats =
    @design.parts().count(part => earlier.any(model => model.design.part(part.slot) == part))
  sold = @register.shipments.sum(shipment => shipment.size())
  returned = @register.refunded()
  Opinion(market, @design, repeats, if sold == 0 { 0 } else { 100 * returned / sold })
}

// Whether its market would forget the model on sale, if it were withdrawn today.
pub fn Game.would_be_forgotten(self) -> Bool {
  require @stage == :selling

  @today() - @on_sale().launched_on < days_a_month
}

pub fn Game.allows(self, move: Move) -> Bool {
  claim result == promises.is_allowed(self, move)

  is_testing = @stage == :testing
  match move {
    :choose(part) => is_testing and part.since <= year_of(@today())
    :buy_rig => is_testing and @lab.rigs.size < most_rigs and @cash() >= rig_price
    :load(rig) => is_testing and @lab.free_rigs().has(rig) and @cash() >= @design.sample_cost()
    :stop(rig) => is_testing and @lab.is_busy(rig)
    :launch(_, _) => is_testing
    :revise(_) | :withdraw => @stage == :selling
    :pass_day => not @is_over()
  }
}

// Returns false, and changes nothing, if the move isn't allowed.
pub fn Game.play(edit self, move: Move) -> Bool {
  claim result == old @allows(move)
  claim result or identical(self, old self)
  claim if result { promises.runs_the_rigs(old self, move, self) }
  claim if result { promises.keeps_the_models(old self, move, self) }
  claim if result { promises.ships_the_orders(old self, move, self) }
  claim if result { promises.pays_the_bills(old self, move, self) }
  claim if result and promises.obeys_the_lease(old self) {
    @stage == promises.next_stage(old self, move, self)
  }

  // A launch gets the orders that its offer showed, and buyers forget just when that was foretold.
  claim if result and move is :launch(market, _) {
    @models.last()?.opinion == (old self).opinion(market)
  }

  claim if result and move == :withdraw {
    @models.last()?.is_forgotten == (old self).would_be_forgotten()
  }

  if not @allows(move) { return false }
  match move {
    :choose(part) => @design = @design.using(part)
    :buy_rig => @buy_rig()
    :load(rig) => @load(rig)
    :stop(rig) => @lab.clear(rig)
    :launch(market, terms) => @launch(@opinion(market), terms)
    :revise(terms) => @models[@latest()].terms = terms
    :withdraw => @withdraw()
    :pass_day => @pass_day()
  }

  true
}

// Every chair comes from here, whether it's for a rig or for a customer.
fn build_next(seed: Seed, design: Design, edit chairs_built: Size) -> Chair {
  claim result.is_genuine(seed, design)
  claim chairs_built == old chairs_built + 1 and result.serial == chairs_built

  chairs_built += 1
  wear.build(seed, design, chairs_built)
}

fn Game.buy_rig(edit self) {
  @lab.add_rig()
  @costs.rigs += rig_price
}

fn Game.load(edit self, rig: Int) {
  proved require @stage == :testing
  claim promises.runs_the_rigs(old self, :load(rig), self)

  chair = build_next(@seed, @design, edit @chairs_built)
  @lab.load(rig, @design, chair)
  @costs.samples += @design.sample_cost()
}

// The model keeps this opinion, and all of its orders go by it.
pub fn Game.launch(edit self, opinion: Opinion, terms: Terms) {
  proved require @stage == :testing

  @lab.clear_all()
  @models.push(Model {
    design: @design,
    opinion,
    launched_on: @today(),
    longest_test: @lab.longest_test(@design),
    terms,
  })

  @stage = :selling
}

fn Game.withdraw(edit self) {
  is_forgotten = @would_be_forgotten()
  @return_to_lab()
  @models[@latest()].is_forgotten = is_forgotten
}

// The factory closes once it's too late to sell anything more.
fn Game.return_to_lab(edit self) {
  claim identical(self, Game { ..old self, stage: @stage, lab: @lab })

  if months_of_sales(@today()) > 0 {
    @stage = :testing
  } else {
    @lab.clear_all()
    @stage = :winding_up
  }
}

fn Game.pass_day(edit self) {
  proved require not @is_over()

  // These are this move's share of `play`'s claims, which are quicker to prove here.
  claim promises.runs_the_rigs(old self, :pass_day, self)
  claim promises.ships_the_orders(old self, :pass_day, self)
  claim promises.pays_the_bills(old self, :pass_day, self)
  claim promises.obeys_the_bank(self)
  claim if promises.obeys_the_lease(old self) {
    @stage == promises.next_stage(old self, :pass_day, self)
  }

  @register.pass_day()
  if @stage != :winding_up { @costs.rent += rent_a_day }
  match @stage {
    :testing => {
      @lab.pass_day()
      @return_to_lab()
    }
    :selling => @ship_if_due()
    else => {}
  }

  // This step keeps the proof of the next stage quick.
  prove if promises.obeys_the_lease(old self) and old @stage == :selling {
    (@stage == :selling) == promises.has_shipment_to_come(self)
  }

  if @cash() < -overdraft {
    @stage = :bankrupt
  } else if @stage == :winding_up and @register.outstanding() == 0 {
    @stage = :retired
  }

  if @today() % days_a_month == 0 { @history.push(@books()) }
}

// Chairs are made to order, and shipped every 30 days from the launch.
fn Game.ship_if_due(edit self) {
  proved require @stage == :selling and @models[@models.size - 1].launched_on < @today()
  claim identical(@lab, old @lab) and @today() == old @today() and not @is_over()
  claim promises.ships_what_is_due(old self, self)
  spec unit_cost = old @models[@models.size - 1].design.cost()
  claim @costs.materials == old @costs.materials + (@chairs_built - old @chairs_built) * unit_cost

  position = @latest()
  model = @on_sale()
  days = @today() - model.launched_on
  if days % days_a_month != 0 { return }

  var chairs = List<Chair>()
  for _ in 0..model.opinion.monthly_orders(model.terms) {
    invariant every chair in chairs { chair.is_genuine(@seed, model.design) }
    invariant @chairs_built == old @chairs_built + chairs.size
    invariant every serial: Size {
      chairs.count(chair => chair.serial == serial)
        == Int(old @chairs_built < serial <= @chairs_built)
    }

    chairs.push(build_next(@seed, model.design, edit @chairs_built))
  }

  @register.sell(position, model.terms, model.opinion.market.sittings_a_day, chairs)
  @costs.materials += chairs.size * model.design.cost()
  if days / days_a_month == months_of_sales(model.launched_on) { @return_to_lab() }
}
