expect first_design.cost() == 26
expect first_design.sample_cost() == 260
expect first_design.using(:leather).label() == "Pine · Bolts · Leather"

test "each slot has three parts at the start, and two that come later" {
  choices = Slot.all[each(0..3)].choices()
  expect choices.size == 5
  expect choices.count(part => part.since == 1955) == 3
}
