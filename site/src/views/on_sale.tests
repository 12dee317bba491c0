import test_tabs { BrowserTab, css, wait }
import ../helpers/controls { text_of }
import ../helpers/moves { days, launch, new_legs_and_seat, samples }
import ../helpers/opening { open_factory }
import ../rules/game { Game, Move }
import ../rules/market { Market }
import ../rules/warranty { Terms }
import ./words { dollars }

with test_tabs

// In factory 2, the cane seats last a year in a café and then all go in the next two.
test "a model sells for a year, and then it's back to the lab" {
  tab = open_factory(2)
  tab.click("Sales")
  tab.type("Price", "70")
  tab.click("Launch this chair")
  tab.click("Keep selling")
  wait(3.1s)
  expect text_of(tab, "#progress") == "On sale: month 4 of 12"
  expect text_of(tab, ".figures dd:not(.hint)") == "$53,760 | $0 | $33,792 | at least $0"
  expect text_of(tab, "#cash, #outstanding") == "$55,792 | 768"
  expect text_of(tab, ".amount") == "$60k | $40k | $20k | $0 | −$20k"
  expect tab.attribute(css("rect.up"), "height") == "67.2%"

  wait(1m)
  expect tab.is_visible("That's the last of the No. 1 Riviera Junior")
  tab.click("Design the next chair")
  expect text_of(tab, "#date") == "1 Jan 1956" and tab.is_visible("Drawing board")
  tab.click("Sales")
  expect tab.has_text(css("#mood"), "They'll pay 18% less")
}

test "a new price is only for later sales" {
  tab = open_factory(2, launch(:cafes, 70, 3) + days(30))
  tab.type("Price", "60")
  tab.click("Keep selling")
  wait(1.1s)
  expect tab.texts(css(".figures dd"))[..2] == ["$35,860", "555 sold"]  // 256 × 70 + 299 × 60
}

test "a model is withdrawn only once that's confirmed" {
  tab = open_factory(2, launch(:cafes, 70, 3))
  tab.click("Keep selling")
  tab.click("Withdraw this model")
  wait(1m)
  tab.click("Cancel")
  expect text_of(tab, "#progress") == "On sale: month 1 of 12"
  tab.click("Withdraw this model")
  tab.click("Withdraw it")
  tab.press("escape")
  expect tab.is_visible("Drawing board")
}

test "parts that came out during the year are announced" {
  tab = open_factory(1, launch(:cafes, 70, 3) + days(360) + launch(:homes, 70, 3) + days(359))
  tab.click("Keep selling")
  wait(1s)
  expect text_of(tab, "#new-parts") == "New in the catalog: Hairpin legs."
  tab.click("Design the next chair")
  expect tab.is_enabled("Hairpin, $12")
}

test "hurrying through a year of sales doesn't hurry the next tests" {
  tab = open_factory(1, launch(:cafes, 70, 3))
  tab.click("Fast forward")
  tab.click("Keep selling")
  wait(5s)
  tab.click("Design the next chair")
  expect tab.attribute("Fast forward", "aria-pressed") == "false"
}

test "the sliders are the latest model's, and their new terms last through a reload" {
  tab = open_factory(1, launch(:homes, 90, 5) + [Move.withdraw] + launch(:cafes, 70, 3))
  expect text_of(tab, "#years, #price") == "3 years | $70"
  tab.type("Warranty", "1")
  tab.reload()
  expect text_of(tab, "#years, #price") == "1 year | $70"
  tab.click("Keep selling")
  wait(1.1s)
  expect tab.texts(css(".figures dd"))[..2] == ["$8,330", "119 sold"]
}

test "the clock stops on the day of an overdraft, partway through a tick, and that day is saved" {
  tab = open_factory(1, days(197) + launch(:cafes, 70, 3))
  tab.click("Fast forward")
  tab.click("Keep selling")
  wait(5s)
  tab.reload()
  expect text_of(tab, "#date, #cash") == "22 Jul 1955 | −$200"
}

// The page asks where each click is, which takes Chromium. With keys, a test is ten times as quick.
fn ask_to_withdraw(tab: BrowserTab) -> Text {
  tab.press_in("Withdraw this model", "enter")
  question = text_of(tab, "dialog[open] p")
  tab.press_in("Cancel", "enter")
  question
}

test "withdrawing says what the next shipment is, and then sends none of it" {
  tab = open_factory(2, launch(:cafes, 70, 3) + days(29))
  expect ask_to_withdraw(tab)
    == "The next shipment won't be sent. It's due in 1 day, and on today's terms it's 256 chairs "
      + "for $17,920. The chairs that you've sold keep their warranties. "
      + "Since it hasn't shipped yet, buyers will forget this model."

  tab.click("Withdraw this model")
  tab.click("Withdraw it")
  expect text_of(tab, "#date, #cash, #outstanding") == "30 Jan 1955 | $34,200 | 0"
}

test "the question about withdrawing follows the date and the terms" {
  tab = open_factory(2, launch(:cafes, 70, 3) + days(30))
  expect ask_to_withdraw(tab)
    .contains("in 30 days, and on today's terms it's 256 chairs for $17,920.")
  tab.close()

  later = open_factory(2, launch(:cafes, 70, 3) + days(40))
  later.type("Price", "60")
  expect ask_to_withdraw(later)
    .contains("in 20 days, and on today's terms it's 299 chairs for $17,940.")
  later.type("Price", "300")
  expect ask_to_withdraw(later).contains("in 20 days, and on today's terms there are no orders.")
}

// These are few enough days that rent alone can't close the factory before it ships.
type Wait = Int where 0 <= it < 100

test "the question describes the shipment that goes out if the model stays on sale" (
  market: Market,
  terms: Terms,
  days_testing: Wait,
  days_selling: Wait,
) {
  set_time_limit(4m)
  earlier = launch(:homes, 90, 5) + [Move.withdraw] + days(days_testing)
  moves = earlier + launch(market, 60, 3) + days(days_selling) + [Move.revise(terms)]
  tab = open_factory(1, moves)
  question = ask_to_withdraw(tab)
  tab.close()

  var game = Game(1)
  for move in moves { expect game.play(move) }
  (asked_on, shipments, sales) = (game.today(), game.register.batches.size, game.books().sales)
  while game.register.batches.size == shipments { expect game.play(:pass_day) }
  chairs = game.register.batches[shipments].size()
  expect question.contains("due in {(game.today() - asked_on).with_noun("day", "days")},")
  expect question.contains("no orders") == (chairs == 0)
  expect question.contains(
    " {chairs.with_noun("chair", "chairs")} for {dollars(game.books().sales - sales)}."
  ) == (chairs > 0)
}

test "the terms show what comes back on their warranty, and follow it" {
  tab = open_factory(2, samples(4) + days(35) + launch(:cafes, 80, 2))
  expect text_of(tab, ".risk dd") == "75% come back | 75% come back"
  tab.type("Warranty", "1")
  expect text_of(tab, ".risk dd") == "0% come back | 0% come back"

  // No test got this far, but none was left standing.
  tab.type("Warranty", "10")
  expect text_of(tab, ".risk dd") == "100% come back | 100% come back"
}

test "each of the terms' two shares says for itself when it isn't known that far" {
  tab = open_factory(1, new_legs_and_seat() + [Move.choose(:pine)] + launch(:cafes, 80, 3))
  expect text_of(tab, ".risk dd") == "at least 0% come back | 0% come back"
  tab.type("Warranty", "4")
  expect text_of(tab, ".risk dd") == "at least 0% come back | at least 14% come back"
  expect tab.has_text(css("[aria-label=Terms]"), "Not known that far: Pine legs.")
}
