// What the factory knows of how its models and its money have done.
import ./books { Books }
import ./game { Game }
import ./warranty { Shipment }

pub data ModelTotals {
  sold: Int,
  refunded: Int,
  outstanding: Int,
  sales: Int,
  refunds: Int,
  materials: Int,
}

pub fn shipments_of(game: Game, model: Int) -> List<Shipment> {
  game.register.shipments.filter(shipment => shipment.receipt.model == model)
}

pub fn ModelTotals.new(game: Game, model: Int) -> ModelTotals {
  shipments = shipments_of(game, model)
  sold = shipments.sum(shipment => shipment.size())
  ModelTotals {
    sold,
    refunded: shipments.sum(shipment => shipment.refunded),
    outstanding: shipments.sum(shipment => shipment.outstanding()),
    sales: shipments.sum(shipment => shipment.sales()),
    refunds: shipments.sum(shipment => shipment.refunds()),
    materials: sold * game.models[model].design.cost(),
  }
}

pub fn ModelTotals.earned(self) -> Int { @sales - @materials - @refunds }

// What came in and went out over some days, and the cash at the end of them.
pub data Period { sales: Int, refunds: Int, materials: Int, testing: Int, rent: Int, cash: Int }

fn Period.new(start: Books, end: Books) -> Period {
  // No dollar goes missing from the accounts.
  claim result.cash
    == start.cash()
      + result.sales
      - result.refunds
      - result.materials
      - result.testing
      - result.rent

  Period {
    sales: end.sales - start.sales,
    refunds: end.refunds - start.refunds,
    materials: end.costs.materials - start.costs.materials,
    testing: end.costs.samples + end.costs.rigs - start.costs.samples - start.costs.rigs,
    rent: end.costs.rent - start.costs.rent,
    cash: end.cash(),
  }
}

// Splits the game so far into periods of so many months. The last may be unfinished.
pub fn periods(game: Game, months: Int) -> List<Period> {
  var found = List<Period>()
  for first in 0..game.history.size by months {
    start = game.history[first]
    end = game.history.get(first + months) else game.books()
    if end != start { found.push(Period(start, end)) }
  }

  found
}
