import ./parts { first_design }
import ./wear { Observation }

// One chair in four has broken, and the rest have had three years of a café's sittings.
fn forecast_for(terms: Terms) -> Forecast {
  seen = [Observation { sittings: 900, broken: :seat }]
    + List.filled(3, Observation { sittings: 16_200 })
  Forecast(first_design, Opinion(:cafes, first_design, 0, 0), terms, 12, Curve(seen))
}

test "a warranty that the tests cover is priced from them" {
  forecast = forecast_for(Terms { price: 70, years: 3 })
  expect forecast.chairs == 3_072
  expect forecast.margin == 3_072 * 44 - 72_000
  expect forecast.as_tested == Outcome { percent_returned: 25, profit: 9_408 }
  expect (forecast.lucky.percent_returned, forecast.unlucky.percent_returned) == (8, 57)
}

test "a warranty that outruns the tests could lose every sale" {
  forecast = forecast_for(Terms { price: 70, years: 4 })
  expect forecast.unlucky
    == Outcome { percent_returned: 100, profit: -forecast.chairs * 26 - 72_000 }
}
