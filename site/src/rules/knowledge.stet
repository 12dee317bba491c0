// All that the factory has seen of its chairs, on the rigs and in use. It holds no chair and no
// seed, so an estimate that's made from it can't use what the player hasn't seen.
import ./game { Game, Model }
import ./lab { Note }
import ./parts { Design, Part, Slot }
import ./survival { Curve, Group, count_breaking, count_reaching }
import ./warranty { Receipt, Shipment }
import ./wear { Observation }

// A shipment without its chairs. Its survivors were last seen after so many `sittings`, and
// `covered` of them could still come back.
pub data SeenShipment { design: Design, receipt: Receipt, sittings: Int, covered: Size }

// Chairs of one design, of which the same has been seen. A sample belongs to no `model`.
data Sighting { design: Design, model: Size? = none, group: Group }

// `sightings` has every chair, whether tested or sold. They're sorted once here, since that's the
// slowest part of making a curve.
pub type Knowledge {
  tests: List<Note>,
  pub readonly shipments: List<SeenShipment>,
  sightings: List<Sighting>,
}
  claim @sightings.is_sorted_by(sighting => sighting.group.seen.sittings)

pub fn Knowledge.new(game: Game) -> Knowledge {
  claim result.tests == game.lab.notes_after(0)
  claim result.shipments.size == game.register.shipments.size
  claim every i, seen in result.shipments {
    describes(seen, game.models, game.register.shipments[i])
  }

  // For each design and each part, every chair counts once at each sitting that it's been seen to
  // reach, and as a break only where it was seen to break.
  claim every subject: Subject {
    every at: Int {
      reaching(result.sightings, subject, at)
        == tests_reaching(result.tests, subject, at)
          + sold_reaching(game.models, game.register.shipments, subject, at)
    }
  }

  claim every subject: Subject {
    every at: Int {
      breaking(result.sightings, subject, at)
        == tests_breaking(result.tests, subject, at)
          + sold_breaking(game.models, game.register.shipments, subject, at)
    }
  }

  tests = game.lab.notes()
  var shipments = List<SeenShipment>()
  var sightings =
    tests.map(test => Sighting { design: test.design, group: Group { seen: test.seen, chairs: 1 } })
  for done, shipment in game.register.shipments {
    invariant shipments.size == done
    invariant every i, seen in shipments {
      describes(seen, game.models, game.register.shipments[i])
    }

    invariant every subject: Subject {
      every at: Int {
        reaching(sightings, subject, at)
          == tests_reaching(tests, subject, at)
            + sold_reaching(game.models, game.register.shipments[..done], subject, at)
      }
    }

    invariant every subject: Subject {
      every at: Int {
        breaking(sightings, subject, at)
          == tests_breaking(tests, subject, at)
            + sold_breaking(game.models, game.register.shipments[..done], subject, at)
      }
    }

    design = game.models[shipment.receipt.model].design
    sittings = shipment.covered_sittings()
    shipments.push(SeenShipment {
      design,
      receipt: shipment.receipt,
      sittings,
      covered: shipment.outstanding(),
    })

    sightings.append(sightings_of(design, shipment))
  }

  sightings.sort_by(sighting => sighting.group.seen.sittings)
  Knowledge { tests, shipments, sightings }
}

fn sightings_of(design: Design, shipment: Shipment) -> List<Sighting> {
  claim every subject: Subject {
    every at: Int {
      reaching(result, subject, at)
        == if is_in(subject, design) { shipment.reaching(at) } else { 0 }
    }
  }

  claim every subject: Subject {
    every at: Int {
      breaking(result, subject, at)
        == if is_in(subject, design) { shipment.breaking(at, slot_of(subject)) } else { 0 }
    }
  }

  groups = shipment.groups()
  sightings = groups.map(group => Sighting { design, model: shipment.receipt.model, group })

  prove every wanted: Design {
    every at: Int {
      breaking(sightings, :whole(wanted), at)
        == if wanted == design { count_breaking(groups, at) } else { 0 }
    }
  }

  sightings
}

// A curve, and what it rests on. `chairs` and `breaks` count both the samples and those sold. The
// curve is frozen so that the page can share it, where a copy would be slow.
pub data Evidence { samples: List<Observation>, chairs: Int, breaks: Int, curve: Frozen<Curve> }

fn Evidence.new(take samples: List<Observation>, groups: [Group]) -> Evidence {
  proved require survival.is_in_order(groups)

  Evidence {
    samples,
    chairs: groups.sum(group => group.chairs),
    breaks: groups.sum(group => if group.seen.broken is none { 0 } else { group.chairs }),
    curve: Frozen.of(Curve.of_groups(groups)),
  }
}

pub fn Evidence.of_samples(samples: [Observation]) -> Evidence {
  Evidence(samples.list(), survival.in_order(samples))
}

pub fn Evidence.sold(self) -> Int { @chairs - @samples.size }

pub fn Knowledge.of_design(self, design: Design) -> Evidence {
  tests = @tests.filter(test => test.design == design)
  Evidence(tests.map(test => test.seen), @design_groups(design))
}

fn Knowledge.design_groups(self, design: Design) -> List<Group> {
  claim survival.is_in_order(result)
  claim every at: Int {
    count_reaching(result, at) == reaching(@sightings, :whole(design), at)
  }

  claim every at: Int {
    count_breaking(result, at) == breaking(@sightings, :whole(design), at)
  }

  @sightings.filter(one => one.design == design).map(one => one.group)
}

pub fn Knowledge.of_part(self, part: Part) -> Evidence {
  tests = @tests.filter(test => test.design.part(part.slot) == part)
  Evidence(tests.map(test => seen_of_part(test.seen, part.slot)), @part_groups(part))
}

fn Knowledge.part_groups(self, part: Part) -> List<Group> {
  claim survival.is_in_order(result)
  claim every at: Int {
    count_reaching(result, at) == reaching(@sightings, :part(part), at)
  }

  claim every at: Int {
    count_breaking(result, at) == breaking(@sightings, :part(part), at)
  }

  slot = part.slot
  @sightings
    .filter(one => one.design.part(slot) == part)
    .map(one => Group { ..one.group, seen: seen_of_part(one.group.seen, slot) })
}

// The chairs that were sold of the model at this position.
pub fn Knowledge.model_groups(self, model: Size) -> List<Group> {
  claim survival.is_in_order(result)

  @sightings.filter(one => one.model == model).map(one => one.group)
}

// If another part broke first, this one survived up to and including that sitting.
fn seen_of_part(chair: Observation, slot: Slot) -> Observation {
  if chair.broken == slot { chair } else { Observation { sittings: chair.sittings } }
}

// The rest is for the claims above, and has its own tests of which chairs and breaks count.

spec fn describes(seen: SeenShipment, models: [Model], shipment: Shipment) -> Bool {
  Receipt { model, terms, sittings_a_day, .. } = shipment.receipt
  seen.receipt == shipment.receipt
    and seen.design == models[model].design
    and seen.sittings == sittings_a_day * min(shipment.age, terms.years * 360)
    and seen.covered == shipment.still_covered()
}

// What a curve can be about.
spec type Subject = whole(Design) | part(Part)

spec fn is_in(subject: Subject, design: Design) -> Bool {
  match subject {
    :whole(wanted) => design == wanted
    :part(part) => design.legs == part or design.joints == part or design.seat == part
  }
}

// Any break counts against a design, and only its own against a part.
spec fn slot_of(subject: Subject) -> Slot? {
  match subject {
    :whole(_) => none
    :part(part) => part.slot
  }
}

spec fn is_blamed(subject: Subject, seen: Observation) -> Bool {
  seen.broken is not none and (slot_of(subject) is none or seen.broken == slot_of(subject))
}

spec fn reaching(sightings: [Sighting], subject: Subject, at: Int) -> Int {
  sightings.sum(one => {
    if is_in(subject, one.design) and one.group.seen.sittings >= at { one.group.chairs } else { 0 }
  })
}

spec fn breaking(sightings: [Sighting], subject: Subject, at: Int) -> Int {
  sightings.sum(one => {
    is_break = one.group.seen.sittings == at and is_blamed(subject, one.group.seen)
    if is_in(subject, one.design) and is_break { one.group.chairs } else { 0 }
  })
}

spec fn tests_reaching(tests: [Note], subject: Subject, at: Int) -> Int {
  tests.count(test => is_in(subject, test.design) and test.seen.sittings >= at)
}

spec fn tests_breaking(tests: [Note], subject: Subject, at: Int) -> Int {
  tests.count(
    test => is_in(subject, test.design)
      and test.seen.sittings == at
      and is_blamed(subject, test.seen)
  )
}

spec fn sold_reaching(models: [Model], shipments: [Shipment], subject: Subject, at: Int) -> Int {
  shipments.sum(shipment => {
    if is_in(subject, models[shipment.receipt.model].design) { shipment.reaching(at) } else { 0 }
  })
}

spec fn sold_breaking(models: [Model], shipments: [Shipment], subject: Subject, at: Int) -> Int {
  shipments.sum(shipment => {
    if is_in(subject, models[shipment.receipt.model].design) {
      shipment.breaking(at, slot_of(subject))
    } else {
      0
    }
  })
}
