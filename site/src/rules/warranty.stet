// The chairs that have been sold, and what's owed on them.
import json { Json }
import ./calendar { days_a_year }
import ./parts { Design, Slot }
import ./survival { Group, count_blaming, count_breaking, count_reaching }
import ./wear { Chair, Observation, Seed }

pub type Price = Int where 20 <= it <= 300
pub type Years = Int where 1 <= it <= 10
pub type DailySittings = Int where it >= 1

pub data Terms { price: Price, years: Years }
pub Terms is Json

// The sittings that a warranty covers. Both what's promised and what's refunded go by this.
pub fn warranty_sittings(sittings_a_day: DailySittings, years: Int) -> Int {
  claim result == sittings_a_day * (years * 360)

  sittings_a_day * days_a_year * years
}

// `model` is the position of the chair's model among those launched.
pub data Receipt { model: Size, sold_on: Int, terms: Terms, sittings_a_day: DailySittings }

pub fn Receipt.warranty_end(self) -> Int {
  claim result == @sittings_a_day * (@terms.years * 360)

  warranty_sittings(@sittings_a_day, @terms.years)
}

// The sittings that a chair has had under its warranty, after so many days in use.
fn Receipt.covered_sittings(self, age: Int) -> Int {
  claim result == @sittings_a_day * min(age, @terms.years * 360)

  min(@sittings_a_day * age, @warranty_end())
}

// Chairs that were sold on the same day, and have been in use for `age` days. They're kept in the
// order that they'll break, so those that have been paid for are just the first `refunded`.
pub type Shipment {
  pub readonly receipt: Receipt,
  chairs: List<Chair>,
  pub readonly age: Int = 0,
  pub readonly refunded: Int = 0,
}
  claim @age >= 0 and 0 <= @refunded <= @chairs.size
  claim every j in 0..@chairs.size {
    every i in 0..j { @chairs[i].life() <= @chairs[j].life() }
  }
  // A chair has been refunded if, and only if, it broke while its warranty ran.
  claim every i, chair in @chairs {
    (i < @refunded)
      == (chair.life() <= @receipt.sittings_a_day * min(@age, @receipt.terms.years * 360))
  }

pub fn Shipment.new(receipt: Receipt, chairs: [Chair]) -> Shipment {
  claim result.receipt == receipt and result.age == 0 and result.refunded == 0
  claim is_permutation(result.chairs, chairs)

  Shipment { receipt, chairs: chairs.sorted_by(chair => chair.life()) }
}

pub fn Shipment.size(self) -> Int { @chairs.size }

pub fn Shipment.sales(self) -> Int { @chairs.size * @receipt.terms.price }

pub fn Shipment.refunds(self) -> Int {
  spec warranted = @receipt.sittings_a_day * min(@age, @receipt.terms.years * 360)
  claim result == @chairs.count(chair => chair.life() <= warranted) * @receipt.terms.price

  @refunded * @receipt.terms.price
}

// Whether a chair that broke tomorrow would still be refunded.
pub fn Shipment.is_covered(self) -> Bool { @age < @receipt.terms.years * days_a_year }

pub fn Shipment.covered_sittings(self) -> Int { @receipt.covered_sittings(@age) }

// The number of chairs that have had this sitting, under warranty and by today.
pub spec fn Shipment.reaching(self, sittings: Int) -> Int {
  warranted = @receipt.sittings_a_day * min(@age, @receipt.terms.years * 360)
  @chairs.count(chair => sittings <= warranted and sittings <= chair.life())
}

// Of those, the ones that it broke. If a slot is given, they're just those whose part there broke.
pub spec fn Shipment.breaking(self, sittings: Int, slot: Slot?) -> Int {
  warranted = @receipt.sittings_a_day * min(@age, @receipt.terms.years * 360)
  @chairs.count(chair => {
    sittings <= warranted and sittings == chair.life() and (slot is none or slot == chair.weakest())
  })
}

// What's been seen of these chairs, with the survivors in one group. Nobody writes in once the
// warranty is over, so that's the last that the factory sees of a chair.
pub fn Shipment.groups(self) -> List<Group> {
  claim every at: Int { count_reaching(result, at) == @reaching(at) }
  claim every at: Int { count_breaking(result, at) == @breaking(at, none) }
  claim every at: Int {
    every slot: Slot { count_blaming(result, at, slot) == @breaking(at, slot) }
  }

  // Every chair is there, and those that show as broken are as many as were paid for.
  claim result.sum(group => group.chairs) == @chairs.size
  claim result.sum(group => if group.seen.broken is none { 0 } else { group.chairs }) == @refunded

  sittings = @covered_sittings()
  var groups = @chairs[..@refunded].map(chair => Group {
    seen: Observation { sittings: chair.life(), broken: chair.weakest() },
    chairs: 1,
  })

  prove every at: Int {
    every slot: Slot { count_blaming(groups, at, slot) == @breaking(at, slot) }
  } by {
    breaks_are_refunds(self, at, slot)
  }

  if @refunded < @chairs.size {
    groups.push(Group { seen: Observation { sittings }, chairs: @chairs.size - @refunded })
  }

  groups
}

proof fn breaks_are_refunds(shipment: Shipment, at: Int, slot: Slot) {
  claim shipment.breaking(at, slot) == shipment.chairs[..shipment.refunded].count(
    chair => chair.life() == at and chair.weakest() == slot
  )
}

// The day on which this part first cost a refund.
pub fn Shipment.first_return(self, slot: Slot) -> Int? {
  claim (result is not none) == any chair in @chairs[..@refunded] { chair.weakest() == slot }

  // Nobody complains of a break that's still to come, or that came after the warranty.
  claim if result is some(day) {
    0 < day - @receipt.sold_on <= min(@age, @receipt.terms.years * 360)
  }

  chair = try @chairs[..@refunded].first_where(returned => returned.weakest() == slot)
  @receipt.sold_on + chair.life().ceil_div(@receipt.sittings_a_day)
}

pub spec fn Shipment.is_genuine(self, seed: Seed, design: Design) -> Bool {
  every chair in @chairs { chair.is_genuine(seed, design) }
}

// This is the same shipment at a later date. Its terms stand, and no refund has been taken back.
pub spec fn Shipment.continues(self, earlier: Shipment) -> Bool {
  @receipt == earlier.receipt and @chairs == earlier.chairs and @refunded >= earlier.refunded
}

fn Shipment.pass_day(edit self) {
  claim @continues(old self) and @age == old @age + 1

  sittings = @receipt.covered_sittings(@age + 1)
  var broken = @refunded
  while broken < @chairs.size and @chairs[broken].after(sittings).broken is not none { broken += 1 }
  @age += 1
  @refunded = broken
}

// The register of every shipment. It keeps the date, so that no chair can age at a rate of its own.
pub type Register { pub readonly today: Int = 0, pub readonly shipments: List<Shipment> = [] }
  claim @today >= 0
  claim every shipment in @shipments { shipment.receipt.sold_on + shipment.age == @today }
  claim every method { @continues(old self) }

pub spec fn Register.continues(self, earlier: Register) -> Bool {
  @shipments.size >= earlier.shipments.size
    and every i, shipment in earlier.shipments { @shipments[i].continues(shipment) }
}

// The number of times that the chair with this serial number has been sold.
pub spec fn Register.uses_of(self, serial: Size) -> Int {
  @shipments.sum(shipment => shipment.chairs.count(chair => chair.serial == serial))
}

pub fn Register.new() -> Register { Register {} }

pub fn Register.sell(
  edit self,
  model: Size,
  terms: Terms,
  sittings_a_day: DailySittings,
  chairs: [Chair],
) {
  claim @shipments.size == old @shipments.size + 1
  claim @shipments.last()?.receipt == Receipt { model, sold_on: @today, terms, sittings_a_day }
  claim @shipments.last()?.size() == chairs.size
  claim every serial: Size {
    @uses_of(serial) == (old self).uses_of(serial) + chairs.count(chair => chair.serial == serial)
  }

  @shipments.push(Shipment(Receipt { model, sold_on: @today, terms, sittings_a_day }, chairs))
}

pub fn Register.pass_day(edit self) {
  claim @today == old @today + 1 and @shipments.size == old @shipments.size
  claim every serial: Size { @uses_of(serial) == (old self).uses_of(serial) }

  for edit shipment in @shipments { shipment.pass_day() }
  @today += 1
}

// What the customers have paid.
pub spec fn Register.paid_in(self) -> Int {
  @shipments.sum(shipment => shipment.chairs.size * shipment.receipt.terms.price)
}

// What they've been paid back, which is its price for each chair that broke under warranty.
pub spec fn Register.paid_back(self) -> Int {
  @shipments.sum(shipment => shipment.refunded * shipment.receipt.terms.price)
}

pub fn Register.sales(self) -> Int {
  claim result == @paid_in()

  @shipments.sum(shipment => shipment.sales())
}

pub fn Register.refunds(self) -> Int {
  claim result == @paid_back()

  // However bad the chairs are, the customers never get back more than they paid.
  claim 0 <= result <= @sales()

  @shipments.sum(shipment => shipment.refunds())
}

// The number of chairs that are standing, and have a day or more of their warranty left.
pub spec fn Shipment.still_covered(self) -> Int {
  @chairs.count(
    chair => chair.life() > @receipt.sittings_a_day * @age and @age < @receipt.terms.years * 360
  )
}

pub spec fn Register.still_covered(self) -> Int {
  @shipments.sum(shipment => shipment.still_covered())
}

// The number of chairs that could still come back.
pub fn Shipment.outstanding(self) -> Int {
  claim result == @still_covered()

  if @is_covered() { @chairs.size - @refunded } else { 0 }
}

pub fn Register.outstanding(self) -> Int {
  claim result == @still_covered()

  @shipments.sum(shipment => shipment.outstanding())
}

pub fn Register.refunded(self) -> Int { @shipments.sum(shipment => shipment.refunded) }
