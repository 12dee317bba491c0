// What an offer stands to win or lose. It goes only by what's been seen, never by the hidden model.
import ./books { rent_a_day }
import ./by_parts { ByParts }
import ./calendar { days_a_month }
import ./market { Market, Opinion }
import ./parts { Design, Part }
import ./survival { Curve }
import ./warranty { Terms, warranty_sittings }

pub data Outcome { percent_returned: Int, profit: Int }

// `margin` is the profit, after materials and rent, if nothing comes back.
pub data Forecast {
  chairs: Int,
  sales: Int,
  margin: Int,
  lucky: Outcome,
  as_tested: Outcome,
  unlucky: Outcome,
}

pub fn promised_sittings(market: Market, years: Int) -> Int {
  // The player is told the same limit that a shipment's refunds go by.
  claim result == market.sittings_a_day * (years * 360)

  warranty_sittings(market.sittings_a_day, years)
}

pub fn Forecast.new(
  design: Design,
  opinion: Opinion,
  terms: Terms,
  months: Int,
  curve: Curve,
) -> Forecast {
  chairs = months * opinion.monthly_orders(terms)
  margin = chairs * (terms.price - design.cost()) - months * days_a_month * rent_a_day
  standing = curve.at(promised_sittings(opinion.market, terms.years))
  sales = chairs * terms.price
  Forecast {
    chairs,
    sales,
    margin,
    lucky: outcome(percent_back(standing.high), sales, margin),
    as_tested: outcome(percent_back(standing.share), sales, margin),
    unlucky: outcome(percent_back(standing.low), sales, margin),
  }
}

// The same offer, if another share of its chairs comes back.
pub fn Forecast.outcome_at(self, percent_returned: Int) -> Outcome {
  outcome(percent_returned, @sales, @margin)
}

fn outcome(percent_returned: Int, sales: Int, margin: Int) -> Outcome {
  Outcome { percent_returned, profit: margin - sales * percent_returned / 100 }
}

pub fn percent_back(share_standing: F64) -> Int {
  100 - (100.0 * share_standing).round().to_int_clamped(0, 100)
}

// What comes back on a warranty, going by the design's parts. The `unknown` ones could make it
// more.
pub data PartsRisk { percent_returned: Int, unknown: List<Part> }

pub fn PartsRisk.new(parts: ByParts, promised: Int) -> PartsRisk {
  PartsRisk {
    percent_returned: percent_back(parts.share_at(promised)),
    unknown: parts.unknown_at(promised),
  }
}

pub fn PartsRisk.is_at_least(self) -> Bool { not @unknown.is_empty() }
