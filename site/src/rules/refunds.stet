// What the chairs that are still covered are expected to cost. The books never go by this.
import ./knowledge { Knowledge, SeenShipment }
import ./parts { Design }
import ./survival { Curve }

// In dollars. The worst case is that every covered chair comes back.
pub data ToCome { expected: Int = 0, worst: Int = 0, is_at_least: Bool = false }

// The refunds to come for each of so many models.
pub fn by_model(known: Knowledge, models: Size) -> List<ToCome> {
  claim result.size == models
  claim every model, sum in result { sum.worst == at_stake(known, model) }

  // Models often share a design, and a curve is slow to work out.
  var curves = Map<Design, Frozen<Curve>>(), sums = List<ToCome>()
  for model in 0..models {
    invariant sums.size == model
    invariant every done, sum in sums { sum.worst == at_stake(known, done) }

    shipments =
      known.shipments.filter(shipment => shipment.receipt.model == model and shipment.covered > 0)
    if shipments.first()?.design is some(design) {
      if not curves.has(design) { curves[design] = known.of_design(design).curve }
      sums.push(ToCome(shipments, curves[design]))
    } else {
      sums.push(ToCome {})
    }
  }

  sums
}

// Each of this model's covered chairs, at the price that it was sold for.
spec fn at_stake(known: Knowledge, model: Int) -> Int {
  known.shipments.sum(shipment => {
    if shipment.receipt.model == model {
      shipment.covered * shipment.receipt.terms.price
    } else {
      0
    }
  })
}

fn ToCome.new(shipments: [SeenShipment], curve: Curve) -> ToCome {
  var expected = 0.0
  for shipment in shipments {
    // The covered chairs are on this curve themselves, and standing, so the divisor isn't zero.
    lasting = curve.at(shipment.receipt.warranty_end()).share / curve.at(shipment.sittings).share
    expected += F64(stake(shipment)) * (1.0 - lasting)
  }

  ToCome {
    expected: expected.round().to_int() else panic("a covered chair isn't on its design's curve"),
    worst: shipments.sum(stake),
    is_at_least: shipments.any(shipment => not curve.is_known_at(shipment.receipt.warranty_end())),
  }
}

fn stake(shipment: SeenShipment) -> Int { shipment.covered * shipment.receipt.terms.price }

pub fn total(sums: [ToCome]) -> ToCome {
  ToCome {
    expected: sums.sum(sum => sum.expected),
    worst: sums.sum(sum => sum.worst),
    is_at_least: sums.any(sum => sum.is_at_least),
  }
}
