import ./parts { first_design }
import ./wear { chair_of }

// After two days, the first chair has broken and the second hasn't.
fn lab_after_two_days() -> Lab {
  var lab = Lab(3)
  lab.load(0, first_design, chair_of(9_000, 9_000, 450))
  lab.load(1, first_design, chair_of(801, 9_000, 9_000))
  lab.pass_day()
  lab.pass_day()
  lab
}

const after_two_days: List<Observation> = [
  Observation { sittings: 450, broken: :seat },
  Observation { sittings: 800 },
]

test "a rig sits 400 times a day, and notes the very sitting that breaks a chair" {
  lab = lab_after_two_days()
  expect lab.results(first_design) == after_two_days
  expect lab.free_rigs() == [0, 2]
}

test "a stopped test stays a survival, though one more sitting would have broken it" {
  var lab = lab_after_two_days()
  lab.clear_all()
  lab.clear_all()
  lab.pass_day()
  expect lab.results(first_design) == after_two_days
  expect lab.is_idle()
}

test "a new sample keeps the last one's result, and counts only for its own design" {
  var lab = lab_after_two_days()
  lab.load(0, first_design.using(:oak), chair_of(1, 1, 1))
  expect lab.results(first_design) == after_two_days
  expect lab.results(first_design.using(:oak)) == [Observation { sittings: 0 }]
}
