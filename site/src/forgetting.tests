// A model is launched and withdrawn, and the same market gets another offer.
import test_tabs { BrowserTab, css, wait }
import ./helpers/controls { offer_to_cafes, text_of }
import ./helpers/moves { days, launch, samples }
import ./helpers/opening { open_factory, open_stored }
import ./rules/game { Move }

with test_tabs

// Whether the question said that buyers will forget, and whether the summary warned of the chairs.
data Told { will_forget: Bool, of_covered_chairs: Bool }

fn withdraw(tab: BrowserTab) -> Told {
  tab.click("Withdraw this model")
  will_forget = tab.has_text(css("dialog[open]"), "buyers will forget this model")
  tab.click("Withdraw it")
  of_covered_chairs = tab.has_text(css("dialog[open]"), "Every chair that's still covered")
  tab.click("Design the next chair")
  Told { will_forget, of_covered_chairs }
}

const forgotten = Told { will_forget: true, of_covered_chairs: false }

fn launch_offer(tab: BrowserTab) {
  offer_to_cafes(tab, 3)
  tab.click("Launch this chair")
}

// What comes off for old parts, the month's orders, and the profit before refunds.
fn read_offer(tab: BrowserTab) -> Text {
  offer_to_cafes(tab, 3)
  (_, off) = text_of(tab, "#mood").cut_text("They'll pay ")
  (orders, _) = text_of(tab, "#orders").cut(' ')
  "{off?.cut(' ').0 else "nothing"} off | {orders} | {text_of(tab, ".facts > :last-child dd")}"
}

test "a launch that's withdrawn at once costs nothing, and the next gets the orders on offer" {
  set_time_limit(2m)
  tab = open_factory(12)
  prices = text_of(tab, ".board .facts dd")
  launch_offer(tab)
  expect withdraw(tab) == forgotten
  expect text_of(tab, "#date, #cash") == "1 Jan 1955 | $40,000"
  expect text_of(tab, ".board .facts dd") == prices
  expect read_offer(tab) == "nothing off | 212 | $65,376"

  launch_offer(tab)
  tab.click("Keep selling")
  wait(1.1s)
  for _ in 0..2 {
    expect text_of(tab, "#date, #cash") == "1 Feb 1955 | $45,448"
    expect text_of(tab, ".models b") == "No. 2 Riviera Junior | No. 1 Riviera Junior"
    expect text_of(tab, ".models small") == "Cafés: 0 of 212 refunded | Cafés: 0 of 0 refunded"
    tab.reload()
  }
}

test "a model that's withdrawn after 29 days is forgotten, though its rent is spent" {
  tab = open_factory(12, launch(:cafes, 80, 3) + days(29))
  expect withdraw(tab) == forgotten
  expect text_of(tab, "#cash") == "$34,200"
  expect read_offer(tab) == "nothing off | 212 | $65,376"
}

test "a model that's withdrawn after 30 days counts" {
  tab = open_factory(12, launch(:cafes, 80, 3) + days(30))
  expect text_of(tab, ".models small") == "Cafés: 0 of 212 refunded"
  expect withdraw(tab) == Told { will_forget: false, of_covered_chairs: true }
  expect text_of(tab, ".board .facts dd") == "$26 | $81 | $72 | $68"
  expect read_offer(tab) == "18% off | 133 | $14,184"
}

test "a model that nobody ordered counts after 30 days, and has no chairs to warn of" {
  tab = open_factory(12, launch(:cafes, 300, 1) + days(30))
  expect withdraw(tab) == Told { will_forget: false, of_covered_chairs: false }
  expect text_of(tab, "#cash") == "$34,000"
  expect read_offer(tab) == "18% off | 133 | $14,184"
}

test "a forgotten model's part still counts if a model that shipped had it too" {
  first = launch(:cafes, 80, 3) + days(30) + [Move.withdraw]
  second = [Move.choose(:oak), Move.choose(:leather)] + launch(:cafes, 80, 3) + days(10)
  tab = open_factory(12, first + second)
  expect withdraw(tab) == forgotten
  expect text_of(tab, "#cash") == "$43,448"
  expect read_offer(tab) == "6% off | 220 | $12,480"
}

test "the tests that a forgotten launch stopped stay stopped" {
  tab = open_factory(12, samples(4) + days(10))
  launch_offer(tab)
  expect withdraw(tab) == forgotten
  expect text_of(tab, "#cash") == "$36,960"
  expect tab.texts(css(".rigs .state")) == List.filled(4, "Empty")
  expect text_of(tab, ".notebook tbody td") == "Pine · Bolts · Cane | 4 | 4,000 | 0 | 0 | 0"
  expect read_offer(tab) == "nothing off | 212 | $65,376"
}

test "a mistaken launch in a game that was saved before this rule is forgotten too" {
  runs =
    `{"move":{"launch":["cafes",{"price":80,"years":3}]},"times":1},{"move":"withdraw","times":1}`
  tab = open_stored(`{"seed":12,"runs":[` + runs + `]}`)
  expect read_offer(tab) == "nothing off | 212 | $65,376"
  launch_offer(tab)
  tab.click("Keep selling")
  wait(1.1s)
  tab.reload()
  expect text_of(tab, "#date, #cash") == "1 Feb 1955 | $45,448"
}
