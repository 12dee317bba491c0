// The chairs that have been sold, and what's owed on them.
import json { Json }
import ./calendar { days_a_year }
import ./parts { Design, Slot }
import ./survival { Group, count_blaming, count_breaking, count_reaching }
import ./wear { Chair, Observation, Seed }

pub type Price = Int where 20 <= it <= 300
pub type Years = Int where 1 <= it <= 10
pub type DailySittings = Int where it >= 1

pub data Terms { price: Price, years: Years }
pub Terms is Json

// `model` is the position of the chair's model among those launched.
pub data Receipt { model: Size, sold_on: Int, terms: Terms, sittings_a_day: DailySittings }

// Chairs that were sold on the same day, and have been in use for `age` days. They're kept in the
// order that they'll break, so those that have been paid for are just the first `refunded`.
pub type Batch {
  pub readonly receipt: Receipt,
  chairs: List<Chair>,
  pub readonly age: Int = 0,
  pub readonly refunded: Int = 0,
}
  claim @age >= 0 and 0 <= @refunded <= @chairs.size
  claim every j in 0..@chairs.size {
    every i in 0..j { @chairs[i].life() <= @chairs[j].life() }
  }
  // A chair has been refunded if, and only if, it broke while its warranty ran.
  claim every i, chair in @chairs {
    (i < @refunded)
      == (chair.life() <= @receipt.sittings_a_day * min(@age, @receipt.terms.years * 360))
  }

pub fn Batch.new(receipt: Receipt, chairs: [Chair]) -> Batch {
  claim result.receipt == receipt and result.age == 0 and result.refunded == 0
  claim is_permutation(result.chairs, chairs)

  Batch { receipt, chairs: chairs.sorted_by(chair => chair.life()) }
}

pub fn Batch.size(self) -> Int { @chairs.size }

pub fn Batch.sales(self) -> Int { @chairs.size * @receipt.terms.price }

pub fn Batch.refunds(self) -> Int {
  spec warranted = @receipt.sittings_a_day * min(@age, @receipt.terms.years * 360)
  claim result == @chairs.count(chair => chair.life() <= warranted) * @receipt.terms.price

  @refunded * @receipt.terms.price
}

// Whether a chair that broke tomorrow would still be refunded.
pub fn Batch.is_covered(self) -> Bool { @age < @receipt.terms.years * days_a_year }

pub fn Batch.covered_sittings(self) -> Int {
  @receipt.sittings_a_day * min(@age, @receipt.terms.years * days_a_year)
}

// Nobody writes in once the warranty is over, so that's the last that the factory sees of a chair.
pub fn Batch.seen(self) -> List<Observation> {
  spec warranted = @receipt.sittings_a_day * min(@age, @receipt.terms.years * 360)
  claim result.size == @chairs.size
  claim every i, seen in result { seen.sittings == min(warranted, @chairs[i].life()) }

  // The returns desk shows as broken just those chairs that were paid for.
  claim every i, seen in result { (seen.broken is not none) == (i < @refunded) }

  // And it blames the part that gave out.
  claim every i, seen in result {
    if seen.broken is some(slot) { @chairs[i].life_of(slot) == @chairs[i].life() }
  }

  sittings = @covered_sittings()
  @chairs.map(chair => chair.after(sittings))
}

// The number of chairs that have had this sitting, under warranty and by today.
pub spec fn Batch.reaching(self, sittings: Int) -> Int {
  warranted = @receipt.sittings_a_day * min(@age, @receipt.terms.years * 360)
  @chairs.count(chair => sittings <= warranted and sittings <= chair.life())
}

// Of those, the ones that it broke. If a slot is given, they're just those whose part there broke.
pub spec fn Batch.breaking(self, sittings: Int, slot: Slot?) -> Int {
  warranted = @receipt.sittings_a_day * min(@age, @receipt.terms.years * 360)
  @chairs.count(chair => {
    sittings <= warranted and sittings == chair.life() and (slot is none or slot == chair.weakest())
  })
}

// The same as `seen`, with the survivors in one group.
pub fn Batch.groups(self) -> List<Group> {
  claim every at: Int { count_reaching(result, at) == @reaching(at) }
  claim every at: Int { count_breaking(result, at) == @breaking(at, none) }
  claim every at: Int {
    every slot: Slot { count_blaming(result, at, slot) == @breaking(at, slot) }
  }

  sittings = @covered_sittings()
  var groups = @chairs[..@refunded].map(chair => Group {
    seen: Observation { sittings: chair.life(), broken: chair.weakest() },
    chairs: 1,
  })

  prove every at: Int {
    every slot: Slot { count_blaming(groups, at, slot) == @breaking(at, slot) }
  } by {
    breaks_are_refunds(self, at, slot)
  }

  if @refunded < @chairs.size {
    groups.push(Group { seen: Observation { sittings }, chairs: @chairs.size - @refunded })
  }

  groups
}

proof fn breaks_are_refunds(batch: Batch, at: Int, slot: Slot) {
  claim batch.breaking(at, slot)
    == batch.chairs[..batch.refunded].count(chair => chair.life() == at and chair.weakest() == slot)
}

// The day on which this part first cost a refund.
pub fn Batch.first_return(self, slot: Slot) -> Int? {
  claim (result is not none) == any chair in @chairs[..@refunded] { chair.weakest() == slot }

  // Nobody complains of a break that's still to come, or that came after the warranty.
  claim if result is some(day) {
    0 < day - @receipt.sold_on <= min(@age, @receipt.terms.years * 360)
  }

  chair = try @chairs[..@refunded].first_where(returned => returned.weakest() == slot)
  @receipt.sold_on + chair.life().ceil_div(@receipt.sittings_a_day)
}

pub spec fn Batch.is_genuine(self, seed: Seed, design: Design) -> Bool {
  every chair in @chairs { chair.is_genuine(seed, design) }
}

// This is the same sale at a later date. Its terms stand, and no refund has been taken back.
pub spec fn Batch.continues(self, earlier: Batch) -> Bool {
  @receipt == earlier.receipt and @chairs == earlier.chairs and @refunded >= earlier.refunded
}

fn Batch.pass_day(edit self) {
  claim @continues(old self) and @age == old @age + 1

  sittings = @receipt.sittings_a_day * min(@age + 1, @receipt.terms.years * days_a_year)
  var broken = @refunded
  while broken < @chairs.size and @chairs[broken].after(sittings).broken is not none { broken += 1 }
  @age += 1
  @refunded = broken
}

// The register of every sale. It keeps the date, so that no chair can age at a rate of its own.
pub type Register { pub readonly today: Int = 0, pub readonly batches: List<Batch> = [] }
  claim @today >= 0
  claim every batch in @batches { batch.receipt.sold_on + batch.age == @today }
  claim every method { @continues(old self) }

pub spec fn Register.continues(self, earlier: Register) -> Bool {
  @batches.size >= earlier.batches.size
    and every i, batch in earlier.batches { @batches[i].continues(batch) }
}

// The number of times that the chair with this serial number has been sold.
pub spec fn Register.uses_of(self, serial: Size) -> Int {
  @batches.sum(batch => batch.chairs.count(chair => chair.serial == serial))
}

pub fn Register.new() -> Register { Register {} }

pub fn Register.sell(
  edit self,
  model: Size,
  terms: Terms,
  sittings_a_day: DailySittings,
  chairs: [Chair],
) {
  claim @batches.size == old @batches.size + 1
  claim @batches.last()?.receipt == Receipt { model, sold_on: @today, terms, sittings_a_day }
  claim @batches.last()?.size() == chairs.size
  claim every serial: Size {
    @uses_of(serial) == (old self).uses_of(serial) + chairs.count(chair => chair.serial == serial)
  }

  @batches.push(Batch(Receipt { model, sold_on: @today, terms, sittings_a_day }, chairs))
}

pub fn Register.pass_day(edit self) {
  claim @today == old @today + 1 and @batches.size == old @batches.size
  claim every serial: Size { @uses_of(serial) == (old self).uses_of(serial) }

  for edit batch in @batches { batch.pass_day() }
  @today += 1
}

// What the customers have paid.
pub spec fn Register.paid_in(self) -> Int {
  @batches.sum(batch => batch.chairs.size * batch.receipt.terms.price)
}

// What they've been paid back, which is its price for each chair that broke under warranty.
pub spec fn Register.paid_back(self) -> Int {
  @batches.sum(batch => batch.refunded * batch.receipt.terms.price)
}

pub fn Register.sales(self) -> Int {
  claim result == @paid_in()

  @batches.sum(batch => batch.sales())
}

pub fn Register.refunds(self) -> Int {
  claim result == @paid_back()

  // However bad the chairs are, the customers never get back more than they paid.
  claim 0 <= result <= @sales()

  @batches.sum(batch => batch.refunds())
}

// The number of chairs that are standing, and have a day or more of their warranty left.
pub spec fn Batch.still_covered(self) -> Int {
  @chairs.count(
    chair => chair.life() > @receipt.sittings_a_day * @age and @age < @receipt.terms.years * 360
  )
}

pub spec fn Register.still_covered(self) -> Int { @batches.sum(batch => batch.still_covered()) }

// The number of chairs that could still come back.
pub fn Batch.outstanding(self) -> Int {
  claim result == @still_covered()

  if @is_covered() { @chairs.size - @refunded } else { 0 }
}

pub fn Register.outstanding(self) -> Int {
  claim result == @still_covered()

  @batches.sum(batch => batch.outstanding())
}

pub fn Register.refunded(self) -> Int { @batches.sum(batch => batch.refunded) }
