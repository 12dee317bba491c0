// What the returns desk has learned from the chairs that came back.
import ./game { Game }
import ./parts { Slot }
import ./report { shipments_of }
import ./warranty { Receipt }
import ./wear { Observation }

pub fn seen_of(game: Game, model: Int) -> List<Observation> {
  shipments_of(game, model).flat_map(shipment => shipment.seen())
}

pub data Complaint { day: Int, slot: Slot, receipt: Receipt }

// The first return of a model for each part that has failed, oldest first.
pub fn complaints(game: Game, model: Int) -> List<Complaint> {
  var found = List<Complaint>()
  for shipment in shipments_of(game, model) {
    for slot in Slot.all {
      day = shipment.first_return(slot) else continue
      found.push(Complaint { day, slot, receipt: shipment.receipt })
    }
  }

  found.sort_by(complaint => complaint.day)
  firsts = Slot.all.filter_map(slot => found.first_where(complaint => complaint.slot == slot))
  firsts.sorted_by(complaint => complaint.day)
}

pub fn latest_complaint(game: Game) -> Complaint? {
  var all = List<Complaint>()
  for model in 0..game.models.size { all.append(complaints(game, model)) }
  all.max_by(complaint => complaint.day)
}

// Picks ten chairs that stand for a tenth each, and returns the part that broke in each.
pub fn typical_ten(seen: [Observation]) -> List<Slot?> {
  if seen.is_empty() { return [] }
  fates = seen.map(chair => chair.broken).sorted_by(fate => fate.map(slot => Int(slot)) else -1)
  List.filled_by(10, tenth => fates[(2 * tenth + 1) * fates.size / 20])
}
