// Lists of moves, to join into the game that a test starts from.
import ../rules/game { Move }
import ../rules/market { Market }
import ../rules/warranty { Price, Terms, Years }

pub fn days(count: Size) -> List<Move> { List.filled(count, Move.pass_day) }

// Loads the first so many rigs.
pub fn samples(count: Size) -> List<Move> { List.filled_by(count, rig => Move.load(rig)) }

pub fn launch(market: Market, price: Price, years: Years) -> List<Move> {
  [:launch(market, Terms { price, years })]
}

// Tests of two designs, which share only their bolts.
pub fn new_legs_and_seat() -> List<Move> {
  change: List<Move> = [:stop(1), :stop(2), :choose(:steel), :choose(:plywood)]
  samples(3) + days(44) + change + samples(4) + days(60)
}

// A test of four samples, and then a year in cafés and a year in homes.
pub fn two_models() -> List<Move> {
  samples(4) + days(60) + launch(:cafes, 95, 4) + days(360) + launch(:homes, 95, 6) + days(360)
}

// Two years of selling the first design with a leather seat, and then back to the cane one.
pub fn leather_years() -> List<Move> {
  sales = launch(:homes, 100, 5) + days(360) + launch(:cafes, 100, 4) + days(360)
  [Move.choose(:leather)] + sales + [Move.choose(:cane)]
}

// Cafés get 182 chairs for a year. Two years on, 84 have broken, but only 3 under warranty.
pub fn short_warranty() -> List<Move> {
  launch(:cafes, 60, 1) + days(30) + [Move.withdraw] + leather_years()
}

// Ten models in a row on the same terms, to homes, cafés and schools in turn. That uses up the
// lease.
pub fn whole_lease(price: Price, years: Years) -> List<Move> {
  var moves = List<Move>()
  for year in 0..10 {
    moves += launch(Market.all[year % 3], price, years) + days(360)
  }

  moves
}

// One such lease, up to its last day.
pub fn ten_years() -> List<Move> {
  var moves = whole_lease(70, 4)
  moves.truncate(moves.size - 1)
  moves
}

// In factory 1, of three samples, one is stopped at 4,000, one breaks at 17,366, and one stands at
// 20,000.
pub fn unfinished_tests() -> List<Move> { samples(3) + days(10) + [Move.stop(1)] + days(40) }
