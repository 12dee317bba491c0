// What the chairs that are still covered are expected to cost. The books never go by this.
import ./calendar { days_a_year }
import ./knowledge { Knowledge, Sale }
import ./parts { Design }
import ./survival { Curve }

// In dollars. The worst case is that every covered chair comes back.
pub data ToCome { expected: Int = 0, worst: Int = 0, is_at_least: Bool = false }

// The refunds to come for each of so many models.
pub fn by_model(known: Knowledge, models: Size) -> List<ToCome> {
  claim result.size == models
  claim every model, sum in result { sum.worst == at_stake(known, model) }

  // Models often share a design, and a curve is slow to work out.
  var curves = Map<Design, Frozen<Curve>>(), sums = List<ToCome>()
  for model in 0..models {
    invariant sums.size == model
    invariant every done, sum in sums { sum.worst == at_stake(known, done) }

    sales = known.sales.filter(sale => sale.receipt.model == model and sale.covered > 0)
    if sales.first()?.design is some(design) {
      if not curves.has(design) { curves[design] = known.of_design(design).curve }
      sums.push(ToCome(sales, curves[design]))
    } else {
      sums.push(ToCome {})
    }
  }

  sums
}

// Each of this model's covered chairs, at the price that it was sold for.
spec fn at_stake(known: Knowledge, model: Int) -> Int {
  known.sales.sum(sale => {
    if sale.receipt.model == model { sale.covered * sale.receipt.terms.price } else { 0 }
  })
}

fn ToCome.new(sales: [Sale], curve: Curve) -> ToCome {
  var expected = 0.0
  for sale in sales {
    // The covered chairs are on this curve themselves, and standing, so the divisor isn't zero.
    lasting = curve.at(warranty_end(sale)).share / curve.at(sale.sittings).share
    expected += F64(stake(sale)) * (1.0 - lasting)
  }

  ToCome {
    expected: expected.round().to_int() else panic("a covered chair isn't on its design's curve"),
    worst: sales.sum(stake),
    is_at_least: sales.any(sale => not curve.is_known_at(warranty_end(sale))),
  }
}

fn stake(sale: Sale) -> Int { sale.covered * sale.receipt.terms.price }

fn warranty_end(sale: Sale) -> Int {
  // This is the limit that the shipment's refunds go by.
  claim result == sale.receipt.sittings_a_day * (sale.receipt.terms.years * 360)

  sale.receipt.sittings_a_day * days_a_year * sale.receipt.terms.years
}

pub fn total(sums: [ToCome]) -> ToCome {
  ToCome {
    expected: sums.sum(sum => sum.expected),
    worst: sums.sum(sum => sum.worst),
    is_at_least: sums.any(sum => sum.is_at_least),
  }
}
