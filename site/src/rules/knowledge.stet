// All that the factory has seen of its chairs, on the rigs and in use. It holds no chair and no
// seed, so an estimate that's made from it can't use what the player hasn't seen.
import ./game { Game }
import ./lab { Note }
import ./parts { Design, Part, Slot }
import ./survival { Curve, Group }
import ./warranty { Receipt }
import ./wear { Observation }

// One shipment. Its survivors were last seen after so many `sittings`, and `covered` of them could
// still come back.
pub data Sale { design: Design, receipt: Receipt, sittings: Int, covered: Int }

// Chairs of one design, of which the same has been seen.
data Sighting { design: Design, group: Group }

// `sightings` has every chair, whether tested or sold. They're sorted once here, since that's the
// slowest part of making a curve.
pub type Knowledge { tests: List<Note>, pub readonly sales: List<Sale>, sightings: List<Sighting> }
  claim @sightings.is_sorted_by(sighting => sighting.group.seen.sittings)

pub fn Knowledge.new(game: Game) -> Knowledge {
  tests = game.lab.notes()
  var sales = List<Sale>()
  var sightings =
    tests.map(test => Sighting { design: test.design, group: Group { seen: test.seen, chairs: 1 } })
  for batch in game.register.batches {
    design = game.models[batch.receipt.model].design
    sittings = batch.covered_sittings()
    sales.push(Sale { design, receipt: batch.receipt, sittings, covered: batch.outstanding() })
    sightings.append(batch.groups().map(group => Sighting { design, group }))
  }

  sightings.sort_by(sighting => sighting.group.seen.sittings)
  Knowledge { tests, sales, sightings }
}

// A curve, and what it rests on. `chairs` and `breaks` count both the samples and those sold. The
// curve is frozen so that the page can share it, where a copy would be slow.
pub data Evidence { samples: List<Observation>, chairs: Int, breaks: Int, curve: Frozen<Curve> }

fn Evidence.new(take samples: List<Observation>, groups: [Group]) -> Evidence {
  proved require survival.is_in_order(groups)

  Evidence {
    samples,
    chairs: groups.sum(group => group.chairs),
    breaks: groups.sum(group => if group.seen.broken is none { 0 } else { group.chairs }),
    curve: Frozen.of(Curve.of_groups(groups)),
  }
}

pub fn Evidence.of_samples(samples: [Observation]) -> Evidence {
  Evidence(samples.list(), survival.in_order(samples))
}

pub fn Evidence.sold(self) -> Int { @chairs - @samples.size }

pub fn Knowledge.of_design(self, design: Design) -> Evidence {
  Evidence(
    @tests.filter(test => test.design == design).map(test => test.seen),
    @sightings.filter(sighting => sighting.design == design).map(sighting => sighting.group),
  )
}

pub fn Knowledge.of_part(self, part: Part) -> Evidence {
  slot = part.slot
  Evidence(
    @tests
      .filter(test => test.design.part(slot) == part)
      .map(test => seen_of_part(test.seen, slot)),
    @sightings
      .filter(sighting => sighting.design.part(slot) == part)
      .map(sighting => Group { ..sighting.group, seen: seen_of_part(sighting.group.seen, slot) }),
  )
}

// If another part broke first, this one survived up to and including that sitting.
fn seen_of_part(chair: Observation, slot: Slot) -> Observation {
  if chair.broken == slot { chair } else { Observation { sittings: chair.sittings } }
}
