// All that the factory has seen of its chairs, on the rigs and in use. It holds no chair and no
// seed, so an estimate that's made from it can't use what the player hasn't seen.
import ./game { Game }
import ./lab { Note }
import ./parts { Design }
import ./survival { Curve, Group, one_by_one }
import ./warranty { Receipt }
import ./wear { Observation }

// What's been seen of one shipment.
pub data Sale { design: Design, receipt: Receipt, groups: List<Group> }

pub data Knowledge { tests: List<Note>, sales: List<Sale> }

pub fn Knowledge.new(game: Game) -> Knowledge {
  Knowledge {
    tests: game.lab.notes(),
    sales: game.register.batches.map(batch => Sale {
      design: game.models[batch.receipt.model].design,
      receipt: batch.receipt,
      groups: batch.groups(),
    }),
  }
}

// A curve, and the chairs that it rests on.
pub type Evidence {
  pub readonly samples: List<Observation>,
  pub readonly customers: List<Group>,
  pub readonly curve: Curve,
}

pub fn Evidence.new(take samples: List<Observation>, take customers: List<Group> = []) -> Evidence {
  curve = Curve.of_groups(one_by_one(samples) + customers)
  Evidence { samples, customers, curve }
}

pub fn Evidence.sold(self) -> Int { @customers.sum(group => group.chairs) }

pub fn Knowledge.of_design(self, design: Design) -> Evidence {
  Evidence(
    @tests.filter(test => test.design == design).map(test => test.seen),
    customers: @sales.filter(sale => sale.design == design).flat_map(sale => sale.groups),
  )
}
