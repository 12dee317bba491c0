// The factory's money, in whole dollars.
pub const starting_cash = 40_000
pub const rent_a_day = 200
pub const rig_price = 2_500

// The bank closes the factory if it ends a day any deeper in debt than this.
pub const overdraft = 20_000

pub data Costs { materials: Int = 0, samples: Int = 0, rigs: Int = 0, rent: Int = 0 }

// The totals from the first day up to `day`.
pub data Books { day: Int = 0, sales: Int = 0, refunds: Int = 0, costs: Costs = Costs {} }

pub fn Books.cash(self) -> Int {
  starting_cash + @sales - @refunds - @costs.materials - @costs.samples - @costs.rigs - @costs.rent
}
