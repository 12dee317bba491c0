import test_tabs { BrowserTab, css }
import ../helpers/controls { tab_for, text_of }
import ../helpers/moves { days, launch }
import ../helpers/opening { open_factory }
import ../rules/game { Move }
import ../rules/parts { first_design }
import ../rules/warranty { Terms }
import ../rules/wear

with test_tabs

// Cafés got a chair with weak cane 700 days ago, after a ten-day test. Homes have a better one.
fn open_returns() -> BrowserTab {
  first = [Move.load(0)] + days(10) + launch(:cafes, 70, 3) + days(360)
  second = [Move.choose(:leather)] + launch(:homes, 90, 5) + days(340)
  tab = open_factory(2, first + second)
  tab.click("Returns 252")
  tab
}

// Works out from their parts which of the 12 × 256 café chairs have broken by now.
fn broken_by(slot: Slot) -> Int {
  var count = 0
  for i in 0..12 * 256 {
    chair = wear.build(2, first_design, 2 + i)
    sittings = 15 * (700 - 30 * (i / 256 + 1))
    is_weakest = Slot.all.min_by(other => chair.life_of(other)) == slot
    if is_weakest and chair.life_of(slot) <= sittings { count += 1 }
  }

  count
}

test "the returns expose the weakness that a short test missed" {
  tab = open_returns()
  expect Slot.all.map(broken_by) == [19, 1, 232]
  expect text_of(tab, "#causes span") == "Pine legs: 19 | Bolted joints: 1 | Cane seat: 232"
  expect text_of(tab, ".figures > :not(.to-come) dd:not(.hint)") == "$215,040 | $17,640 | $117,528"
  expect tab.is_visible("252 back, 2,820 still covered")
  expect text_of(tab, "#verdict")
    == "Your tests had reached 4,000 sittings at the launch. 98% of the returns broke later than that."
  expect tab.count(css(".scene [data-broken=seat]")) == 1
  expect tab.count(css(".letter")) == 3
  expect tab.has_text(css(".letter[data-slot=seat]"), "for 3 years in Feb 1955. Kindly send $70.")
}

test "the customers' curve runs as far as the oldest chairs have got" {
  tab = open_returns()
  expect tab.has_text(css(".reading"), "After 10,050 sittings in use")  // 670 days of 15
  expect (tab.attribute(css("path.customers"), "d") else "").contains("H50.25V")
}

test "each model has its own record" {
  tab = open_returns()
  expect text_of(tab, ".models small")
    == "Homes: 0 of 2,816 refunded | Cafés: 252 of 3,072 refunded"
  expect (tab.attribute(css("[aria-pressed=true] .refunded"), "style") else "").contains("8.2%")
  expect (tab.attribute(css("[aria-pressed=true] .covered"), "style") else "").contains("91.8%")
  tab.click(css(".models button:nth-of-type(1)"))
  expect text_of(tab, "#verdict") == "Not one has come back."
  expect tab.count(css(".letter")) == 0
}

test "the desk copes with no models, and with one that hasn't sold" {
  tab = open_factory(1)
  tab.click("Returns")
  expect tab.is_visible("A spotless record")
  tab.click("Sales")
  tab.click("Launch this chair")
  tab.click("Returns")
  expect text_of(tab, "#verdict") == "Not one has come back."
}

test "the same 252 refunds of $70 are in the ledger and on the chart" {
  tab = open_returns()
  tab.click("Books")
  yearly = tab.texts(css("tbody td:nth-child(3)"))
  expect yearly.sum(cell => cell.replace("$", "").replace(",", "").to_int() else 0) == 17_640

  // The chart is $100,000 high.
  var height = 0.0
  for quarter in 1..=8 {
    bar = tab.attribute(css(".trade g:nth-of-type({quarter}) .down"), "height") else ""
    height += bar.replace("%", "").to_float() else 0.0
  }

  expect height.is_near(17.64, 0.05)
}

test "returns lower what the next model can fetch" {
  tab = open_returns()
  tab.click("Sales")
  tab.click("Withdraw this model")
  tab.click("Withdraw it")
  tab.click("Design the next chair")
  tab.click("Sales")
  expect tab.has_text(css("#mood"), "Your record of returns takes off 2%.")  // 252 of 5,888, halved
}

test "a model's returns are set against its own tests, and not the drawing board's" {
  tab = open_returns()
  expect tab.has_text(css(".reading"), "After 4,000 sittings on the rigs: 100% standing")
  tab.click(css(".models button:nth-of-type(1)"))
  expect tab.is_visible("No rig has sat on this design.")
}

test "a letter quotes the terms that its chair was sold on, though the model's have changed" {
  unsellable = Move.revise(Terms { price: 300, years: 1 })
  tab = open_factory(2, launch(:schools, 60, 2) + days(150) + [unsellable] + days(209))
  expect tab.has_text(css(".letter"), "It was guaranteed for 2 years")
  expect tab.has_text(css(".letter"), "Kindly send $60.")
}

test "an untested model is tested by its customers, who write once about each part" {
  set_time_limit(2m)
  tab = open_factory(12, launch(:cafes, 80, 3) + days(360))
  tab.click(tab_for(:returns))
  expect text_of(tab, ".masthead .date dt") == "Year 2 of 10"
  expect text_of(tab, "#verdict")
    == "You launched this untested, so your customers did the testing."
  expect tab.texts(css(".letter cite")) == List.filled(3, "Gaston, proprietor")
  for (slot, date) in [("seat", "16 Sep 1955"), ("joints", "11 Nov 1955"), ("legs", "8 Dec 1955")] {
    letter = text_of(tab, ".letter[data-slot={slot}]")
    expect letter.starts_with("{date},") and letter.contains("Kindly send $80.")
  }
}
