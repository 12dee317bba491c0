fn broke(sittings: Int) -> Observation { Observation { sittings, broken: :legs } }

fn stopped(sittings: Int) -> Observation { Observation { sittings } }

test "a stopped test counts until it was stopped, and not after" {
  curve = Curve([broke(300), stopped(200), broke(100), stopped(400)])
  expect curve.at(99).share == 1.0
  expect curve.at(100).share == 0.75
  expect curve.at(299).share == 0.75
  expect curve.at(300).share == 0.375
  expect curve.at(400).share == 0.375
}

test "a test stopped at the sitting that broke another chair survived that sitting" {
  expect risk_table(in_order([stopped(50), broke(50), broke(50)]))
    == [Row { sittings: 50, at_risk: 3, broke: 2 }]
}

test "nothing is known without tests, or past the longest one" {
  expect Curve([]).at(1) == Estimate { share: 1.0, low: 0.0, high: 1.0 }
  curve = Curve(List.filled(4, stopped(500)))
  expect curve.at(500).low.is_near(0.709, 0.001)
  expect curve.at(501).low == 0.0
}

test "the range is Wilson's, and widens when tests are stopped" {
  half = Curve([broke(1), broke(2), stopped(9), stopped(9)]).at(5)
  expect half.low.is_near(0.230, 0.001) and half.high.is_near(0.770, 0.001)
  curve = Curve([stopped(100), stopped(100), stopped(100), stopped(500)])
  expect curve.at(200).low.is_near(0.378, 0.001)
}

type FewSittings = Int where 0 <= it <= 8

// Efron's way to the same answer: a stopped test hands its weight to the chairs that outlasted it.
fn share_by_passing_weight(seen: [Observation], sittings: Int) -> F64 {
  var weights = List.filled(seen.size, 1.0 / F64(seen.size)), lost = 0.0
  for now in 0..=sittings {
    heirs = seen.count(chair => chair.sittings > now)
    for i, chair in seen {
      if chair.sittings != now { continue }
      if chair.broken is not none {
        lost += weights[i]
        continue
      }

      for j, heir in seen {
        if heir.sittings > now { weights[j] += weights[i] / F64(heirs) }
      }
    }
  }

  1.0 - lost
}

// How far each test got, and whether its chair broke there.
type Tests = List<(FewSittings, Bool)>

fn observe(tests: Tests) -> List<Observation> {
  tests.map(((sittings, is_broken)) => if is_broken { broke(sittings) } else { stopped(sittings) })
}

test "the curve agrees with a slow model" (tests: Tests, at: FewSittings) {
  seen = observe(tests)
  standing = Curve(seen).at(at)
  expect standing.share.is_near(share_by_passing_weight(seen, at), 1e-9)
  expect 0.0 <= standing.low <= standing.share <= standing.high <= 1.0
}

test "a chair that survived a sitting counts the same there, whatever became of it" (tests: Tests) {
  seen = observe(tests)
  curve = Curve(seen)
  for at in 0..=curve.reach {
    run_on = seen.map(chair => if chair.sittings > at or chair == stopped(at) {
      stopped(99)
    } else {
      chair
    })

    (found, wanted) = (curve.at(at), Curve(run_on).at(at))
    expect found.share.is_near(wanted.share, 1e-9)
    expect found.low.is_near(wanted.low, 1e-9) and found.high.is_near(wanted.high, 1e-9)
  }
}

test "more sittings never leave more chairs standing, at either end of the range" (tests: Tests) {
  curve = Curve(observe(tests))
  for at in 0..=8 {
    (earlier, later) = (curve.at(at), curve.at(at + 1))
    expect later.share <= earlier.share and later.high <= earlier.high
    expect later.low <= earlier.low + 1e-9
  }
}

pub fn one_by_one(groups: [Group]) -> List<Observation> {
  groups.flat_map(group => List.filled(group.chairs, group.seen))
}

test "a group counts just as its chairs would one by one" (tests: Tests) {
  groups =
    in_order(observe(tests)).map(group => Group { ..group, chairs: 1 + group.seen.sittings % 3 })
  expect Curve.of_groups(groups) == Curve(one_by_one(groups))
}
