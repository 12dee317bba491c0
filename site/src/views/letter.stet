// A customer's letter.
import ../rules/calendar { date_text, month_text }
import ../rules/market { Market }
import ../rules/parts { Slot }
import ../rules/returns { Complaint }
import ../session
import ./words { dollars, model_name }

table story(market: Market, slot: Slot) -> Str {
  :homes   | :legs   => "A leg left the chair during grace. The vicar left shortly afterward."
  :homes   | :joints => "I bought one chair. I now own eleven pieces of one, and my husband is among them."
  :homes   | :seat   => "My mother-in-law has gone through the seat. There is no hurry, but do send someone."
  :cafes   | :legs   => "Table four now leans at an angle that we can't serve soup to."
  :cafes   | :joints => "Our resident poet declared that things fall apart, and your chair took him literally."
  :cafes   | :seat   => "The seat gave way under a restaurant critic. He has described the floor at length."
  :schools | :legs   => "The class was asked to take one from four. Your chair got there first."
  :schools | :joints => "The chair came apart during assembly. We are aware of the irony."
  :schools | :seat   => "We told the boy to remain in his seat. The fire brigade has since got him out of it."
}

table writer(market: Market) -> Str {
  :homes   => "Mrs. E. Pomfret"
  :cafes   => "Gaston, proprietor"
  :schools => "Miss Thwaite, headmistress"
}

pub view Letter(complaint: Complaint) {
  receipt = complaint.receipt
  model = session.factory.models.get(receipt.model) else return

  <blockquote class="letter" data-slot={complaint.slot.name}>
    <small>"{date_text(complaint.day)}, about the {model_name(receipt.model, model.design)}"</small>
    <p>{story(model.opinion.market, complaint.slot)}</p>
    <p class="demand">
      "It was guaranteed for {receipt.terms.years.with_noun("year", "years")} in {month_text(receipt.sold_on)}. "
      "Kindly send {dollars(receipt.terms.price)}."
    </p>
    <cite>{writer(model.opinion.market)}</cite>
  </blockquote>
}
