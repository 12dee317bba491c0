// The hidden wear model. `build` is the only way to get a Chair, and it isn't told whether the
// chair is for a rig or a customer, so both get the same chairs.
import random { Rng }
import ./parts { Design, Part, Slot }

// Each factory has a seed, which settles how good its suppliers really are.
pub type Seed = Int where 0 <= it <= 999_999

// The number of the sitting that breaks a part. The limit is more than a game has time for.
pub type Life = Int where 1 <= it <= 10_000_000

// A factory numbers its chairs from 1, in the order that it builds them.
pub type Chair {
  pub readonly serial: Size,
  pub readonly legs: Life,
  pub readonly joints: Life,
  pub readonly seat: Life,
}

// What's been seen of a chair: the part that broke at this sitting, or none if it was still
// standing.
pub data Observation { sittings: Int, broken: Slot? = none }

pub fn Chair.life_of(self, slot: Slot) -> Life {
  match slot {
    :legs => @legs
    :joints => @joints
    :seat => @seat
  }
}

pub fn Chair.life(self) -> Life {
  claim result <= @legs and result <= @joints and result <= @seat
  claim result == @legs or result == @joints or result == @seat

  min(@legs, min(@joints, @seat))
}

pub fn Chair.weakest(self) -> Slot {
  claim every slot: Slot { @life_of(result) <= @life_of(slot) }
  claim match result {
    :legs => @legs == @life()
    :joints => @joints == @life()
    :seat => @seat == @life()
  }

  if @legs == @life() { :legs } else if @joints == @life() { :joints } else { :seat }
}

// Returns what someone sees who tries to sit on this chair so many times.
pub fn Chair.after(self, sittings: Int) -> Observation {
  claim (result.broken is none) == (sittings < @legs and sittings < @joints and sittings < @seat)
  claim result.sittings == min(sittings, @life())
  claim if result.broken is some(slot) { @life_of(slot) == @life() }

  if sittings < @life() { return Observation { sittings } }
  Observation { sittings: @life(), broken: @weakest() }
}

// With `fatigue`, a part seems perfect and then they all go at once. With `duds`, a few go early
// and the rest are fine.
pub type Flaw = sound | fatigue | duds

// The truth about one supplier. About a third of its parts outlast `typical_life`.
pub data Quality { typical_life: F64, flaw: Flaw }

const dud_share = 0.15
const dud_life = 2_500.0

table usual_life(part: Part) -> F64 {
  :pine     => 55_000.0
  :oak      => 115_000.0
  :steel    => 125_000.0
  :hairpin  => 70_000.0
  :tulip    => 105_000.0
  :glue     => 45_000.0
  :bolts    => 85_000.0
  :dovetail => 135_000.0
  :brass    => 100_000.0
  :snap     => 75_000.0
  :plywood  => 90_000.0
  :cane     => 52_000.0
  :leather  => 90_000.0
  :shell    => 115_000.0
  :bubble   => 42_000.0
}

// A heavy seat wears the legs out sooner.
table strain_on_legs(seat: Part) -> F64 {
  :leather         => 1.3
  :cane or :bubble => 0.85
  else             => 1.0
}

// Suppliers, pairings and chairs each draw from their own range of a seed's random streams.
const first_pairing_stream = 100
const first_chair_stream = 1_000

pub fn quality(seed: Seed, part: Part) -> Quality {
  var rng = random.stream(seed, Int(part))
  life = usual_life(part) * (0.6 + 0.9 * rng.float())
  match rng.below(10) {
    0..=1 => Quality { typical_life: life * 0.22, flaw: :fatigue }
    2 => Quality { typical_life: life, flaw: :duds }
    else => Quality { typical_life: life, flaw: :sound }
  }
}

// A joint holds better in some legs than in others, so familiar parts can still surprise.
fn fit(seed: Seed, design: Design) -> F64 {
  pairing = Int(design.legs) * Part.all.size + Int(design.joints)
  var rng = random.stream(seed, first_pairing_stream + pairing)
  0.55 + 0.9 * rng.float()
}

// Draws from a Weibull distribution. The greater its shape, the closer together the lives are.
fn weibull(edit rng: Rng, scale: F64, shape: F64) -> F64 {
  scale * (-(1.0 - rng.float()).ln()).pow(1.0 / shape)
}

fn Quality.draw_life(self, edit rng: Rng, factor: F64) -> Life {
  is_dud = @flaw == :duds and rng.chance(dud_share)
  shape = if @flaw == :fatigue { 8.0 } else { 3.0 }
  life = if is_dud {
    weibull(edit rng, dud_life, 1.0)
  } else {
    weibull(edit rng, @typical_life, shape)
  }

  (life * factor).to_int_clamped(1, 10_000_000)
}

// The chair is the one that this factory's wear model gives for its design and serial number.
pub spec fn Chair.is_genuine(self, seed: Seed, design: Design) -> Bool {
  self == build(seed, design, @serial)
}

// Builds the chair that has this serial number.
pub fn build(seed: Seed, design: Design, serial: Size) -> Chair {
  claim result.serial == serial

  var rng = random.stream(seed, first_chair_stream + serial)
  legs = quality(seed, design.legs).draw_life(edit rng, 1.0 / strain_on_legs(design.seat))
  joints = quality(seed, design.joints).draw_life(edit rng, fit(seed, design))
  seat = quality(seed, design.seat).draw_life(edit rng, 1.0)
  Chair { serial, legs, joints, seat }
}
