import ./parts { first_design }

test "a longer warranty or a lower price sells more chairs" {
  opinion = Opinion(:cafes, first_design, 0, 0)
  expect opinion.top_price(1) == 89   // 52 + 6 + 4 + 27
  expect opinion.top_price(3) == 129  // 45% more
  expect opinion.monthly_orders(Terms { price: 70, years: 1 }) == 119
  expect opinion.monthly_orders(Terms { price: 70, years: 3 }) == 256
  expect opinion.monthly_orders(Terms { price: 60, years: 3 }) == 299
  expect opinion.monthly_orders(Terms { price: 130, years: 3 }) == 0
}

test "repeated parts and past returns lower what buyers will pay" {
  expect Opinion(:cafes, first_design, 2, 0).top_price(1) == 78
  expect Opinion(:cafes, first_design, 2, 40).top_price(1) == 60
}
