// Days are counted from 0, in tidy years of twelve 30-day months.
pub const days_a_month = 30
pub const days_a_year = 360
pub const first_year = 1955

// The factory's lease runs for ten years.
pub const closing_day = 10 * days_a_year

const month_names: List<Text> = [
  "Jan", "Feb", "Mar", "Apr", "May", "Jun", "Jul", "Aug", "Sep", "Oct", "Nov", "Dec",
]

pub fn year_of(day: Int) -> Int { first_year + day / days_a_year }

pub fn month_text(day: Int) -> Text {
  "{month_names[day % days_a_year / days_a_month]} {year_of(day)}"
}

pub fn date_text(day: Int) -> Text { "{day % days_a_month + 1} {month_text(day)}" }

expect date_text(0) == "1 Jan 1955"
expect date_text(359) == "30 Dec 1955"
expect date_text(closing_day) == "1 Jan 1965"
