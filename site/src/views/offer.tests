import test_tabs { BrowserTab, css, wait }
import ../helpers/controls { offer_to_cafes, text_of }
import ../helpers/moves {
  days, leather_years, new_legs_and_seat, samples, short_warranty, ten_years,
}
import ../helpers/opening { open_factory }
import ../rules/game { Move }

with test_tabs

// One of the four samples broke at 17,366 sittings, and the others stand at 20,000.
fn open_offer() -> BrowserTab {
  tab = open_factory(1, samples(4) + days(50))
  tab.click("Set price and warranty")
  tab
}

test "the forecast follows the market, the price and the warranty" {
  tab = open_offer()
  tab.click("Schools")
  tab.type("Warranty", "2")
  tab.type("Price", "60")

  // Schools would pay $68, and 32% more for two years. So 900 × 29 / 89 of them order.
  expect text_of(tab, "#orders")
    == "293 orders a month. With this warranty, the last buyer walks away at $89."
  expect text_of(tab, "#promise")
    == "A full refund for any chair that breaks within 18,000 sittings."
  expect text_of(tab, ".facts dd") == "3,516 | $26 | $47,544"
  expect text_of(tab, "#coverage") == "Your longest test covers the whole warranty."
  expect text_of(tab, ".figures dd")
    == "$30,668 | 8% come back | −$5,196 | 25% come back | −$72,703 | 57% come back"
      + " | −$5,196 | 25% come back"
  expect tab.attribute(css("line.promise"), "x1") == "90%"
}

test "a warranty that outruns the tests is called a guess" {
  tab = open_offer()
  tab.type("Warranty", "10")
  expect text_of(tab, "#coverage")
    == "Your longest test covers 37% of this warranty. The rest is a guess."
  expect tab.is_visible("100% come back") and tab.is_visible("untested")
}

test "a chair that nobody would buy can't be launched" {
  tab = open_offer()
  tab.type("Price", "300")
  expect tab.is_disabled("Nobody will pay that")
}

test "looking at the offer pauses the tests, and both are there on coming back" {
  tab = open_offer()
  tab.type("Price", "99")
  tab.click("Test lab")
  tab.click("Keep testing")
  tab.click("Sales")
  wait(10s)
  expect text_of(tab, "#date, #price") == "21 Feb 1955 | $99"
}

test "a late launch is forecast only to the end of the lease" {
  set_time_limit(2m)
  moves = ten_years()
  tab = open_factory(1, moves[..moves.size - 100] + [Move.withdraw])
  tab.click("Sales")
  expect tab.is_visible("Chairs sold in 3 months")
}

test "a launch uses the market, the price and the warranty that were chosen" {
  tab = open_offer()
  tab.click("Schools")
  tab.type("Warranty", "2")
  tab.type("Price", "60")
  tab.click("Launch this chair")
  tab.click("Keep selling")
  wait(1.1s)
  expect text_of(tab, "#years, #price") == "2 years | $60"
  expect text_of(tab, ".models small") == "Schools: 0 of 293 refunded"
}

// Two years in a school are 18,000 sittings, or 45 days on a rig.
test "tests that were stopped just as they'd covered the warranty still vouch for it" {
  tab = open_factory(1, samples(4) + days(45) + [Move.stop(1), Move.stop(2)] + days(1))
  tab.click("Sales")
  tab.click("Schools")
  tab.type("Warranty", "2")
  expect text_of(tab, ".figures .hint")
    == "8% come back | 25% come back | 57% come back | 25% come back"
}

test "a longer warranty isn't forecast to bring fewer chairs back" {
  tab = open_factory(1, samples(4) + days(46) + [Move.stop(1), Move.stop(2)] + days(1))
  tab.click("Sales")
  tab.click("Schools")
  tab.type("Warranty", "2")
  expect text_of(tab, ".figures .hint")
    == "8% come back | 25% come back | 57% come back | 25% come back"
  tab.type("Warranty", "10")
  expect text_of(tab, ".figures .hint")
    == "8% come back | 25% come back | 100% come back | at least 25% come back"
}

test "a design whose chairs all came back is offered on what they showed" {
  tab = open_factory(77, moves.launch(:cafes, 80, 2) + days(60) + [Move.withdraw] + leather_years())
  basis = "This rests on no samples and 304 customers' chairs."
  expect text_of(tab, "#date, .basis") == "1 Mar 1957 | {basis}"
  expect tab.count(css(".marker")) == 0 and not tab.is_visible("Lab notebook")

  offer_to_cafes(tab, 8)
  expect text_of(tab, ".basis") == basis
  expect text_of(tab, "#coverage")
    == "What you've seen says that no chair will outlast this warranty."
  expect text_of(tab, ".figures dd")
    == "−$144,576 | 99% come back | −$146,880 | 100% come back | −$146,880 | 100% come back"
      + " | −$146,880 | 100% come back"
}

// The fourth outcome, and any parts that it names.
fn by_its_parts(tab: BrowserTab) -> Text {
  text_of(tab, ".figures > :nth-child(4) dd, #unknown-parts")
    .replace("By its parts it could be worse. Not known that far: ", "")
}

test "breaks that came after their warranty change no outcome" {
  tab = open_factory(2, short_warranty())
  offer_to_cafes(tab, 2)
  expect text_of(tab, ".figures .hint")
    == "1% come back | 2% come back | 100% come back | at least 2% come back"
  expect by_its_parts(tab).ends_with("| Pine legs, Bolted joints, Cane seat.")
}

test "an untried part counts as sound and is named, unless another is sure to break" {
  tab = open_factory(2, samples(4) + days(35) + [Move.choose(:oak)])
  offer_to_cafes(tab, 2)
  expect tab.texts(css(".figures .hint"))[..3] == ["0% come back", "0% come back", "100% come back"]
  expect by_its_parts(tab) == "−$107,712 | at least 75% come back | Oak legs."
  expect tab.has_text(css("figure"), "parts can wear differently in other company")
  tab.type("Warranty", "3")
  expect by_its_parts(tab) == "−$175,680 | 100% come back"
}

test "a design that has never been built is priced by its parts" {
  tab = open_factory(1, new_legs_and_seat() + [Move.choose(:pine)])
  offer_to_cafes(tab, 3)
  expect text_of(tab, "#coverage").starts_with("Nothing has sat on this chair.")
  expect by_its_parts(tab) == "$8,736 | 0% come back"
  tab.type("Warranty", "4")
  expect by_its_parts(tab) == "$21,788 | at least 14% come back | Pine legs."
}

test "tests in which every sample broke rule out a warranty that's longer than they lasted" {
  set_time_limit(2m)
  tab = open_factory(2, samples(4) + days(35))
  offer_to_cafes(tab, 3)
  second = ".figures > :nth-child(2) :is(dt, .hint)"
  expect text_of(tab, "#coverage") == "Your tests say that no chair will outlast this warranty."
  expect text_of(tab, second) == "If nothing else breaks | 100% come back"
  tab.type("Warranty", "2")
  expect text_of(tab, second) == "If the tests are typical | 75% come back"
}

test "chairs that were sold untested vouch for a warranty that they've outlasted" {
  set_time_limit(2m)
  years = moves.launch(:cafes, 80, 3) + days(360) + moves.launch(:homes, 80, 3) + days(360)
  tab = open_factory(12, years)
  offer_to_cafes(tab, 1)
  expect text_of(tab, "#coverage, .figures > :nth-child(2) dt")
    == "What you've seen covers the whole warranty. | If past chairs are typical"
}

test "the sliders' ends are $20, $300 and ten years" {
  set_time_limit(2m)
  tab = open_factory(12)
  offer_to_cafes(tab, 3)
  tab.press_in("Price", "home")
  expect text_of(tab, "#price") == "$20" and text_of(tab, "#orders").starts_with("473 orders")
  tab.press_in("Warranty", "end")
  expect text_of(tab, "#years") == "10 years" and text_of(tab, "#orders").starts_with("504 orders")
  expect text_of(tab, "#promise")
    == "A full refund for any chair that breaks within 54,000 sittings."
  tab.press_in("Price", "end")
  expect text_of(tab, "#price") == "$300" and text_of(tab, "#orders").starts_with("0 orders")
  expect tab.is_disabled("Nobody will pay that")
}
