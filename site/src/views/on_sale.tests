import test_tabs { css, wait }
import ../helpers/controls { text_of }
import ../helpers/moves { days, launch, new_legs_and_seat, samples }
import ../helpers/opening { open_factory }
import ../rules/game { Move }

with test_tabs

// In factory 2, the cane seats last a year in a café and then all go in the next two.
test "a model sells for a year, and then it's back to the lab" {
  tab = open_factory(2)
  tab.click("Sales")
  tab.type("Price", "70")
  tab.click("Launch this chair")
  tab.click("Keep selling")
  wait(3.1s)
  expect text_of(tab, "#progress") == "On sale: month 4 of 12"
  expect text_of(tab, ".figures dd:not(.hint)") == "$53,760 | $0 | $33,792 | at least $0"
  expect text_of(tab, "#cash, #outstanding") == "$55,792 | 768"
  expect text_of(tab, ".amount") == "$60k | $40k | $20k | $0 | −$20k"
  expect tab.attribute(css("rect.up"), "height") == "67.2%"

  wait(1m)
  expect tab.is_visible("That's the last of the No. 1 Riviera Junior")
  tab.click("Design the next chair")
  expect text_of(tab, "#date") == "1 Jan 1956" and tab.is_visible("Drawing board")
  tab.click("Sales")
  expect tab.has_text(css("#mood"), "They'll pay 18% less")
}

test "a new price is only for later sales" {
  tab = open_factory(2, launch(:cafes, 70, 3) + days(30))
  tab.type("Price", "60")
  tab.click("Keep selling")
  wait(1.1s)
  expect tab.texts(css(".figures dd"))[..2] == ["$35,860", "555 sold"]  // 256 × 70 + 299 × 60
}

test "parts that came out during the year are announced" {
  tab = open_factory(1, launch(:cafes, 70, 3) + days(360) + launch(:homes, 70, 3) + days(359))
  tab.click("Keep selling")
  wait(1s)
  expect text_of(tab, "#new-parts") == "New in the catalog: Hairpin legs."
  tab.click("Design the next chair")
  expect tab.is_enabled("Hairpin, $12")
}

test "the sliders are the latest model's, and their new terms last through a reload" {
  tab = open_factory(1, launch(:homes, 90, 5) + [Move.withdraw] + launch(:cafes, 70, 3))
  expect text_of(tab, "#years, #price") == "3 years | $70"
  tab.type("Warranty", "1")
  tab.reload()
  expect text_of(tab, "#years, #price") == "1 year | $70"
  tab.click("Keep selling")
  wait(1.1s)
  expect tab.texts(css(".figures dd"))[..2] == ["$8,330", "119 sold"]
}

test "the terms show what comes back on their warranty, and follow it" {
  tab = open_factory(2, samples(4) + days(35) + launch(:cafes, 80, 2))
  expect text_of(tab, ".risk dd") == "75% come back | 75% come back"
  tab.type("Warranty", "1")
  expect text_of(tab, ".risk dd") == "0% come back | 0% come back"

  // No test got this far, but none was left standing.
  tab.type("Warranty", "10")
  expect text_of(tab, ".risk dd") == "100% come back | 100% come back"
}

test "each of the terms' two shares says for itself when it isn't known that far" {
  tab = open_factory(1, new_legs_and_seat() + [Move.choose(:pine)] + launch(:cafes, 80, 3))
  expect text_of(tab, ".risk dd") == "at least 0% come back | 0% come back"
  tab.type("Warranty", "4")
  expect text_of(tab, ".risk dd") == "at least 0% come back | at least 14% come back"
  expect tab.has_text(css("[aria-label=Terms]"), "Not known that far: Pine legs.")
}
