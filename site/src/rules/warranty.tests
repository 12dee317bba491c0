import ./survival { one_by_one }
import ./wear { chair_of }

fn chairs_lasting(lives: [Int]) -> List<Chair> {
  lives.map(life => chair_of(999_999, life, 999_999))
}

fn pass_days(edit register: Register, days: Int) {
  for _ in 0..days { register.pass_day() }
}

test "the warranty's last day is covered, and the next isn't" {
  var register = Register()
  pass_days(edit register, 100)
  register.sell(0, Terms { price: 50, years: 1 }, 10, chairs_lasting([3_601, 3_600]))
  pass_days(edit register, 359)
  expect (register.refunds(), register.outstanding()) == (0, 2)
  register.pass_day()
  expect (register.refunds(), register.outstanding()) == (50, 0)
  pass_days(edit register, 1_000)
  expect (register.sales(), register.refunds()) == (100, 50)
  expect one_by_one(register.shipments[0].groups())
    == [Observation { sittings: 3_600, broken: :joints }, Observation { sittings: 3_600 }]
}

test "a chair whose three parts all wear out earns one refund" {
  var register = Register()
  register.sell(0, Terms { price: 70, years: 5 }, 10, [chair_of(5, 50, 500)])
  pass_days(edit register, 100)
  expect (register.refunds(), register.outstanding()) == (70, 0)
}

test "each sale keeps its own price and warranty" {
  var register = Register()
  register.sell(0, Terms { price: 40, years: 3 }, 1, chairs_lasting([500]))
  register.sell(0, Terms { price: 90, years: 1 }, 1, chairs_lasting([500]))
  pass_days(edit register, 600)
  expect register.refunds() == 40
}

test "a shipment's survivors are one group, and there's none if it has no survivors" {
  var register = Register()
  register.sell(0, Terms { price: 50, years: 1 }, 10, chairs_lasting([9_000, 20, 3_601]))
  register.sell(0, Terms { price: 50, years: 1 }, 10, chairs_lasting([20]))
  register.sell(0, Terms { price: 50, years: 1 }, 10, [])
  pass_days(edit register, 500)
  broken = Group { seen: Observation { sittings: 20, broken: :joints }, chairs: 1 }
  standing = Group { seen: Observation { sittings: 3_600 }, chairs: 2 }
  expect register.shipments[0].groups() == [broken, standing]
  expect register.shipments[1].groups() == [broken]
  expect register.shipments[2].groups().is_empty()
}
