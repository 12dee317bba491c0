// What an offer stands to win or lose. It goes only by what's been seen, never by the hidden model.
import ./books { rent_a_day }
import ./calendar { days_a_month }
import ./market { Market, Opinion }
import ./parts { Design }
import ./survival { Curve }
import ./warranty { Terms, Years, warranty_sittings }

pub data Outcome { percent_returned: Int, profit: Int }

// `margin` is the profit, after materials and rent, if nothing comes back.
pub data Forecast {
  chairs: Int,
  sales: Int,
  margin: Int,
  lucky: Outcome,
  as_tested: Outcome,
  unlucky: Outcome,
}

pub fn promised_sittings(market: Market, years: Years) -> Int {
  // The player is told the same limit that a shipment's refunds go by.
  claim result == market.sittings_a_day * (years * 360)

  warranty_sittings(market.sittings_a_day, years)
}

pub fn Forecast.new(
  design: Design,
  opinion: Opinion,
  terms: Terms,
  months: Int,
  curve: Curve,
) -> Forecast {
  chairs = months * opinion.monthly_orders(terms)
  margin = chairs * (terms.price - design.cost()) - months * days_a_month * rent_a_day
  standing = curve.at(promised_sittings(opinion.market, terms.years))
  sales = chairs * terms.price
  Forecast {
    chairs,
    sales,
    margin,
    lucky: outcome(standing.high, sales, margin),
    as_tested: outcome(standing.share, sales, margin),
    unlucky: outcome(standing.low, sales, margin),
  }
}

// The same offer, if another share of its chairs outlasts the warranty.
pub fn Forecast.outcome_at(self, share_standing: F64) -> Outcome {
  outcome(share_standing, @sales, @margin)
}

pub fn percent_back(share_standing: F64) -> Int {
  100 - (100.0 * share_standing).round().to_int_clamped(0, 100)
}

fn outcome(share_standing: F64, sales: Int, margin: Int) -> Outcome {
  percent_returned = percent_back(share_standing)
  Outcome { percent_returned, profit: margin - sales * percent_returned / 100 }
}
