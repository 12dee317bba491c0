import ./game { pass_days }
import ./report { ModelTotals }
import ./warranty { Terms }

test "the first complaint comes on the day of the first refund" {
  var game = Game(each(1, 2, 3))
  expect game.play(:launch(:schools, Terms { price: 60, years: 2 }))
  while ModelTotals(game, 0).refunded == 0 {
    expect latest_complaint(game) is none
    pass_days(edit game, 1)
  }

  expect latest_complaint(game)?.day == game.today()
}

test "each model has a letter for each part, dated the day that it first came back" {
  var game = Game(each(1..=4)), noticed = List<(Int, Slot, Int)>()
  for day in 1..=720 {
    _ = game.play(:launch(:schools, Terms { price: 60, years: 2 }))
    pass_days(edit game, 1)
    for model in 0..game.models.size {
      in_use = InUse(Knowledge(game), model)
      for slot in Slot.all {
        if noticed.any(first => first.0 == model and first.1 == slot) { continue }
        if in_use.count(chair => chair.broken == slot) > 0 { noticed.push((model, slot, day)) }
      }
    }
  }

  letters = complaints(game, 0) + complaints(game, 1)
  expect letters.map(letter => (Int(letter.receipt.model), letter.slot, letter.day))
    == noticed.sorted_by(first => first.0)
  expect latest_complaint(game)?.day == noticed.last()?.2
}

fn typical_ten(seen: [Observation]) -> List<Slot?> {
  InUse { groups: survival.in_order(seen) }.typical_ten()
}

test "ten chairs stand for all that were sold" {
  seen = List.filled(28, Observation { sittings: 1, broken: :seat })
    + List.filled(70, Observation { sittings: 1 })
    + List.filled(2, Observation { sittings: 1, broken: :legs })
  expect typical_ten(seen).filter_map(fate => fate) == [:seat, :seat, :seat]
  expect typical_ten([]).is_empty()
}

test "they're the ten that would be picked from a row of all the chairs" (fates: List<Slot?>) {
  row = fates.sorted_by(fate => fate.map(slot => Int(slot)) else -1)
  ten = typical_ten(fates.map(broken => Observation { sittings: 1, broken }))
  expect ten.size == if row.is_empty() { 0 } else { 10 }
  for tenth, fate in ten { expect fate == row[(2 * tenth + 1) * row.size / 20] }
}
