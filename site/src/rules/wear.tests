import ./parts { first_design }

// Other modules' tests need chairs whose lives they can choose.
pub fn chair_of(legs: Life, joints: Life, seat: Life) -> Chair {
  Chair { serial: 0, legs, joints, seat }
}

test "a chair stands until the sitting that breaks its weakest part" {
  chair = chair_of(900, 500, 700)
  expect chair.after(499) == Observation { sittings: 499 }
  expect chair.after(500) == Observation { sittings: 500, broken: :joints }
  expect chair.after(5_000) == Observation { sittings: 500, broken: :joints }
}

expect chair_of(5, 5, 5).weakest() == :legs
expect chair_of(6, 6, 5).weakest() == :seat

pub fn seed_with(part: Part, flaw: Flaw) -> Seed {
  for seed in 0..1_000 {
    if quality(seed, part).flaw == flaw { return seed }
  }

  panic("no factory has that flaw")
}

// Returns the share of 2,000 cane seats that break within this fraction of their typical life.
fn share_of_seats_broken(flaw: Flaw, fraction: F64) -> F64 {
  seed = seed_with(:cane, flaw)
  limit = quality(seed, :cane).typical_life * fraction
  chairs = List.filled_by(2_000, serial => build(seed, first_design, serial))
  F64(chairs.count(chair => F64(chair.seat) <= limit)) / 2_000.0
}

test "a sound part wears out gradually" {
  expect share_of_seats_broken(:sound, 0.5).is_near(0.118, 0.025)
  expect share_of_seats_broken(:sound, 1.0).is_near(0.632, 0.035)
}

test "fatigue hides from a short test, and then takes nearly every chair" {
  expect share_of_seats_broken(:fatigue, 0.5) < 0.01
  expect share_of_seats_broken(:fatigue, 1.25) > 0.99
}

test "duds break early" {
  expect share_of_seats_broken(:duds, 0.25).is_near(0.155, 0.03)
}

test "a heavy seat shortens the life of the legs" (seed: Seed, serial: u16) {
  light = build(seed, first_design, serial)
  heavy = build(seed, first_design.using(:leather), serial)
  expect F64(heavy.legs).is_near(F64(light.legs) * 0.85 / 1.3, 2.0)
}

test "the same joints last differently in other legs" {
  expect build(1, first_design, 0).joints != build(1, first_design.using(:oak), 0).joints
}

// Ten years of selling to every school would take 108,000.
test "no two chairs in the longest game have the same lives" {
  chairs = List.filled_by(108_000, serial => build(1, first_design, serial))
  expect Set.of(chairs.map(chair => (chair.legs, chair.joints, chair.seat))).size == chairs.size
}

// The samples tend to have the low numbers, and the customers the high ones.
test "each part lasts as its own supplier's do, in early chairs and in late ones" {
  (seed, first) = (each(1, 2, 3), each(1, 100_000))
  design = first_design.using(:plywood)
  chairs = List.filled_by(2_000, i => build(seed, design, first + i))
  for slot in Slot.all {
    supplier = quality(seed, design.part(slot))
    typical = supplier.typical_life * if slot == :joints { fit(seed, design) } else { 1.0 }
    outlasting = F64(chairs.count(chair => F64(chair.life_of(slot)) > typical)) / 2_000.0
    expect outlasting.is_near(if supplier.flaw == :duds { 0.313 } else { 0.368 }, 0.035)
  }
}
