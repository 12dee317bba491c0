// What the returns desk has learned from the chairs that came back.
import ./game { Game }
import ./knowledge { Knowledge }
import ./parts { Slot }
import ./report { shipments_of }
import ./survival { Curve, Group }
import ./warranty { Receipt }
import ./wear { Observation }

// What's been seen of the chairs that one model sold.
pub type InUse { groups: List<Group> }
  claim survival.is_in_order(@groups)

pub fn InUse.new(known: Knowledge, model: Size) -> InUse {
  InUse { groups: known.model_groups(model) }
}

pub fn InUse.count(self, is_wanted: fn(Observation) -> Bool) -> Int {
  @groups.sum(group => if is_wanted(group.seen) { group.chairs } else { 0 })
}

pub fn InUse.curve(self) -> Curve { Curve.of_groups(@groups) }

// Picks ten chairs that stand for a tenth each, and returns the part that broke in each. They're
// the middle one of each tenth, with the chairs lined up by their fates.
pub fn InUse.typical_ten(self) -> List<Slot?> {
  sold = @count(_ => true)
  fates: List<Slot?> = [none, :legs, :joints, :seat]
  var ten = List<Slot?>(), lined_up = 0
  for fate in fates {
    lined_up += @count(chair => chair.broken == fate)
    while ten.size < 10 and (2 * ten.size + 1) * sold / 20 < lined_up { ten.push(fate) }
  }

  ten
}

pub data Complaint { day: Int, slot: Slot, receipt: Receipt }

// The first return of a model for each part that has failed, oldest first.
pub fn complaints(game: Game, model: Int) -> List<Complaint> {
  var found = List<Complaint>()
  for shipment in shipments_of(game, model) {
    for slot in Slot.all {
      day = shipment.first_return(slot) else continue
      found.push(Complaint { day, slot, receipt: shipment.receipt })
    }
  }

  found.sort_by(complaint => complaint.day)
  firsts = Slot.all.filter_map(slot => found.first_where(complaint => complaint.slot == slot))
  firsts.sorted_by(complaint => complaint.day)
}

pub fn latest_complaint(game: Game) -> Complaint? {
  var all = List<Complaint>()
  for model in 0..game.models.size { all.append(complaints(game, model)) }
  all.max_by(complaint => complaint.day)
}
