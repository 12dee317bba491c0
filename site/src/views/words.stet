// How numbers are written on the page.
pub fn dollars(amount: Int) -> Text {
  if amount < 0 { "−${(-amount).with_commas()}" } else { "${amount.with_commas()}" }
}

expect dollars(-1_200) == "−$1,200" and dollars(0) == "$0"
