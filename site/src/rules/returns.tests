import ./game { pass_days }
import ./report { Record }
import ./warranty { Terms }

test "the first complaint comes on the day of the first refund" {
  var game = Game(each(1, 2, 3))
  expect game.play(:launch(:schools, Terms { price: 60, years: 2 }))
  while Record(game, 0).refunded == 0 {
    expect latest_complaint(game) is none
    pass_days(edit game, 1)
  }

  expect latest_complaint(game)?.day == game.today()
}

test "ten chairs stand for all that were sold" {
  seen = List.filled(28, Observation { sittings: 1, broken: :seat })
    + List.filled(70, Observation { sittings: 1 })
    + List.filled(2, Observation { sittings: 1, broken: :legs })
  expect typical_ten(seen).filter_map(fate => fate) == [:seat, :seat, :seat]
  expect typical_ten([]).is_empty()
}
