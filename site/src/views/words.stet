// How numbers and names are written on the page.
import ../rules/parts { Design, Part }

pub fn dollars(amount: Int) -> Text {
  if amount < 0 { "−${(-amount).with_commas()}" } else { "${amount.with_commas()}" }
}

expect dollars(-1_200) == "−$1,200" and dollars(0) == "$0"

pub fn percent(share: F64) -> Text { "{(100.0 * share).to_fixed(0)}%" }

pub fn come_back(percent_returned: Int, is_at_least: Bool) -> Text {
  "{if is_at_least { "at least " } else { "" }}{percent_returned}% come back"
}

pub fn counted(count: Int, one: Str, many: Str) -> Text {
  if count == 0 { "no {many}" } else { count.with_noun(one, many) }
}

expect counted(0, "leg", "legs") == "no legs" and counted(1_000, "leg", "legs") == "1,000 legs"

// For an axis, which has room only for whole thousands.
pub fn thousands(amount: Int) -> Text {
  if amount == 0 { "0" } else { "{amount / 1_000}k" }
}

pub fn part_name(part: Part) -> Text {
  if part == :bolts { "Bolted joints" } else { "{part.label} {part.slot.name}" }
}

pub const other_company =
  "Going by its parts is rough: parts can wear differently in other company."

pub fn not_known_that_far(parts: [Part]) -> Text {
  "Not known that far: {parts.map(part_name).join(", ")}."
}

pub fn model_name(position: Int, design: Design) -> Text {
  "No. {position + 1} {trade_name(design.seat)} {trade_name(design.legs)}"
}

table trade_name(part: Part) -> Str {
  :plywood => "Thrift"
  :cane    => "Riviera"
  :leather => "Senator"
  :shell   => "Orbit"
  :bubble  => "Cloud"
  :pine    => "Junior"
  :oak     => "Baronial"
  :steel   => "Utility"
  :hairpin => "Moderne"
  else     => "Futura"
}
