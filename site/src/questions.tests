// The questions that come before a step that can't be undone.
import test_tabs { BrowserTab, wait }
import ./helpers/controls { text_of }
import ./helpers/moves { days, launch }
import ./helpers/opening { open_factory }
import ./rules/game { Game, Move }
import ./rules/market { Market }
import ./rules/warranty { Terms }

with test_tabs

test "starting over asks first" {
  tab = open_factory(1, days(5))
  tab.click("New factory")
  tab.click("Cancel")
  expect text_of(tab, "#cash") == "$39,000"
  tab.click("New factory")
  tab.click("Start over")
  expect text_of(tab, "#cash") == "$40,000"
}

test "a model is withdrawn only once that's confirmed" {
  tab = open_factory(2, launch(:cafes, 70, 3))
  tab.click("Keep selling")
  tab.click("Withdraw this model")
  wait(1m)
  tab.click("Cancel")
  expect text_of(tab, "#progress") == "On sale: month 1 of 12"
  tab.click("Withdraw this model")
  tab.click("Withdraw it")
  tab.press("escape")
  expect tab.is_visible("Drawing board")
}

// The page asks where each click is, which takes Chromium. With keys, a test is ten times as quick.
fn ask_to_withdraw(tab: BrowserTab) -> Text {
  tab.press_in("Withdraw this model", "enter")
  question = text_of(tab, "dialog[open] p")
  tab.press_in("Cancel", "enter")
  question
}

test "withdrawing says what the next shipment is, and then sends none of it" {
  tab = open_factory(2, launch(:cafes, 70, 3) + days(29))
  expect ask_to_withdraw(tab)
    == "The next shipment won't be sent. It's due in 1 day, and on today's terms it's 256 chairs "
      + "for $17,920. The chairs that you've sold keep their warranties. "
      + "Since it hasn't shipped yet, buyers will forget this model."

  tab.click("Withdraw this model")
  tab.click("Withdraw it")
  expect text_of(tab, "#date, #cash, #outstanding") == "30 Jan 1955 | $34,200 | 0"
}

test "the question about withdrawing follows the date and the terms" {
  tab = open_factory(2, launch(:cafes, 70, 3) + days(30))
  expect ask_to_withdraw(tab)
    .contains("in 30 days, and on today's terms it's 256 chairs for $17,920.")
  tab.close()

  later = open_factory(2, launch(:cafes, 70, 3) + days(40))
  later.type("Price", "60")
  expect ask_to_withdraw(later)
    .contains("in 20 days, and on today's terms it's 299 chairs for $17,940.")
  later.type("Price", "300")
  expect ask_to_withdraw(later).contains("in 20 days, and on today's terms there are no orders.")
}

// These are few enough days that rent alone can't close the factory before it ships.
type Wait = Int where 0 <= it < 100

test "the question describes the shipment that goes out if the model stays on sale" (
  market: Market,
  terms: Terms,
  days_testing: Wait,
  days_selling: Wait,
) {
  set_time_limit(4m)
  earlier = launch(:homes, 90, 5) + [Move.withdraw] + days(days_testing)
  moves = earlier + launch(market, 60, 3) + days(days_selling) + [Move.revise(terms)]
  tab = open_factory(1, moves)
  question = ask_to_withdraw(tab)
  tab.close()

  var game = Game(1)
  for move in moves { expect game.play(move) }
  (asked_on, shipments, sales) = (game.today(), game.register.shipments.size, game.books().sales)
  while game.register.shipments.size == shipments { expect game.play(:pass_day) }
  chairs = game.register.shipments[shipments].size()
  expect question.contains("due in {(game.today() - asked_on).with_noun("day", "days")},")
  expect question.contains("no orders") == (chairs == 0)
  expect question.contains(
    " {chairs.with_noun("chair", "chairs")} for {dollars(game.books().sales - sales)}."
  ) == (chairs > 0)
}
