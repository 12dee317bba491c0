// All that the factory has seen of its chairs, on the rigs and in use. It holds no chair and no
// seed, so an estimate that's made from it can't use what the player hasn't seen.
import ./game { Game }
import ./lab { Note }
import ./parts { Design, Part, Slot }
import ./survival { Curve, Group, one_by_one }
import ./warranty { Receipt }
import ./wear { Observation }

// What's been seen of one shipment. Its survivors were last seen after so many `sittings`, and
// `covered` of them could still come back.
pub data Sale { design: Design, receipt: Receipt, groups: List<Group>, sittings: Int, covered: Int }

pub data Knowledge { tests: List<Note>, sales: List<Sale> }

pub fn Knowledge.new(game: Game) -> Knowledge {
  Knowledge {
    tests: game.lab.notes(),
    sales: game.register.batches.map(batch => Sale {
      design: game.models[batch.receipt.model].design,
      receipt: batch.receipt,
      groups: batch.groups(),
      sittings: batch.covered_sittings(),
      covered: batch.outstanding(),
    }),
  }
}

// A curve, and the chairs that it rests on.
pub type Evidence {
  pub readonly samples: List<Observation>,
  pub readonly customers: List<Group>,
  pub readonly curve: Curve,
}

pub fn Evidence.new(take samples: List<Observation>, take customers: List<Group> = []) -> Evidence {
  curve = Curve.of_groups(one_by_one(samples) + customers)
  Evidence { samples, customers, curve }
}

pub fn Evidence.sold(self) -> Int { @customers.sum(group => group.chairs) }

pub fn Evidence.breaks(self) -> Int {
  @samples.count(seen => seen.broken is not none)
    + @customers.sum(group => if group.seen.broken is none { 0 } else { group.chairs })
}

pub fn Knowledge.of_design(self, design: Design) -> Evidence {
  Evidence(
    @tests.filter(test => test.design == design).map(test => test.seen),
    customers: @sales.filter(sale => sale.design == design).flat_map(sale => sale.groups),
  )
}

pub fn Knowledge.of_part(self, part: Part) -> Evidence {
  tests = @tests.filter(test => test.design.part(part.slot) == part)
  groups = @sales.filter(sale => sale.design.part(part.slot) == part).flat_map(sale => sale.groups)
  Evidence(
    tests.map(test => seen_of_part(test.seen, part.slot)),
    customers: groups.map(group => Group { ..group, seen: seen_of_part(group.seen, part.slot) }),
  )
}

// If another part broke first, this one survived up to and including that sitting.
fn seen_of_part(chair: Observation, slot: Slot) -> Observation {
  if chair.broken == slot { chair } else { Observation { sittings: chair.sittings } }
}
