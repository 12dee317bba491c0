// How numbers are written on the page.
pub fn dollars(amount: Int) -> Text {
  if amount < 0 { "−${(-amount).with_commas()}" } else { "${amount.with_commas()}" }
}

expect dollars(-1_200) == "−$1,200" and dollars(0) == "$0"

pub fn percent(share: F64) -> Text { "{(100.0 * share).to_fixed(0)}%" }

// For an axis, whose ticks are whole thousands.
pub fn thousands(amount: Int) -> Text {
  if amount == 0 { "0" } else { "{amount / 1_000}k" }
}
