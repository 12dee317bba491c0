// Who buys chairs, how hard they use them, and what they'll pay.
import json { Json }
import ./parts { Design, Part }
import ./warranty { DailySittings, Terms, Years }

// `buyers` is how many chairs a month could be given away, and `caution` is how much a warranty
// matters to them, as a percentage.
pub table Market | label: Str | sittings_a_day: DailySittings | buyers: Int | caution: Int {
  homes          | "Homes"    | 8                             | 600         | 160
  cafes          | "Cafés"    | 15                            | 560         | 240
  schools        | "Schools"  | 25                            | 900         | 320
}

pub Market is Json

const plain_chair_worth = 52

// The dollars that a part adds in homes, in cafés and in schools.
table appeals(part: Part) -> (Int, Int, Int) {
  :pine     => (9, 6, 6)
  :oak      => (22, 14, 10)
  :steel    => (4, 13, 14)
  :hairpin  => (22, 27, 4)
  :tulip    => (38, 36, 12)
  :glue     => (4, 3, 1)
  :bolts    => (1, 4, 7)
  :dovetail => (16, 10, 7)
  :brass    => (18, 24, 6)
  :snap     => (7, 9, 12)
  :plywood  => (4, 8, 9)
  :cane     => (19, 27, 3)
  :leather  => (40, 27, 8)
  :shell    => (22, 24, 25)
  :bubble   => (36, 32, 9)
}

pub fn Market.appeal(self, part: Part) -> Int {
  (homes, cafes, schools) = appeals(part)
  match self {
    :homes => homes
    :cafes => cafes
    :schools => schools
  }
}

// How a market sees a design. `boredom` and `distrust` are percentages off what its looks are
// worth.
pub data Opinion { market: Market, looks: Int, boredom: Int, distrust: Int }

pub const boredom_per_part = 6

// `repeats` counts the design's parts that the factory has offered this market before.
pub fn Opinion.new(market: Market, design: Design, repeats: Int, percent_returned: Int) -> Opinion {
  looks = plain_chair_worth + design.parts().sum(part => market.appeal(part))
  Opinion { market, looks, boredom: repeats * boredom_per_part, distrust: percent_returned / 2 }
}

// The price at which the last buyer walks away. Each year of warranty adds less than the one
// before.
pub fn Opinion.top_price(self, years: Years) -> Int {
  bonus = (years - 1) * (22 - years) / 2 * @market.caution / 100
  @looks * (100 - @boredom - @distrust) * (100 + bonus) / 10_000
}

pub fn Opinion.monthly_orders(self, terms: Terms) -> Int {
  claim 0 <= result <= @market.buyers

  top = @top_price(terms.years)
  if terms.price >= top { return 0 }
  @market.buyers * (top - terms.price) / top
}
