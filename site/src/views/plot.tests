import ../rules/wear { Observation }

test "a crowd of breaks is drawn in few steps, and the level stretches around it stay true" {
  crowd = List.filled_by(100, i => Observation { sittings: 10_000 + i / 2, broken: :seat })
  curve = Curve(crowd + List.filled(100, Observation { sittings: 16_000 }))
  expect curve.steps.size == 51
  expect staircase(curve, 20_000) == "M0 0V0H50V20H50.1V40H50.2V50H80V50"
}
