// Saving the game, saves that can't be read, and a second tab on the same game.
import test_tabs { css, open_tab, wait }
import ./helpers/controls { rig_button, text_of }
import ./helpers/moves { days, launch }
import ./helpers/opening { apology, open_factory, open_stored, saved_game }
import ./rules/warranty { Terms }

with test_tabs

test "a save that failed isn't taken for another tab's, and the next one has every move" {
  tab = open_factory(1)
  tab.set_storage_full(true)
  for _ in 0..2 { tab.click("Buy a rig · $2,500") }
  expect tab.is_visible("Your changes couldn't be saved on this device.")
  tab.set_storage_full(false)
  tab.click("Buy a rig · $2,500")
  tab.reload()
  expect text_of(tab, "#cash") == "$32,500"
}

test "each newcomer and each new factory gets suppliers of its own" {
  var saves = Set<Text?>()
  for browser in ["home", "work"] {
    tab = open_tab("/", browser: browser)
    for controls in [["Take a seat", "Oak, $17"], ["New factory", "Start over"]] {
      for control in controls { tab.click(control) }
      saves.add(tab.stored(:local, "factory"))
    }
  }

  expect saves.size == 4
}

// A test can't count the writes within a tick. The claim in `play_unsaved` rules those out.
test "a long game sells for a year on fast forward in 20 ticks, and each of them is saved" {
  set_time_limit(2m)
  var moves = launch(:cafes, 70, 3)
  for _ in 0..1_280 {
    moves += [
      Move.revise(Terms { price: 71, years: 3 }),
      Move.revise(Terms { price: 70, years: 3 }),
    ]
  }

  tab = open_factory(2, moves)
  tab.click("Fast forward")
  tab.click("Keep selling")
  wait(100ms)
  for tick in 1..=20 {
    wait(200ms)
    expect tab.stored(:local, "factory") == saved_game(2, moves + days(18 * tick))
  }

  wait(1m)
  expect text_of(tab, "#date, #cash") == "1 Jan 1956 | $103,098"
}

// Its first four runs were played before buyers could forget, and the rest after.
fn half_old_save(last_days: Int) -> Text {
  to_cafes = `{"move":{"launch":["cafes",{"price":80,"years":3}]},"times":1},`
  to_homes = `{"move":{"launch":["homes",{"price":80,"years":3}]},"times":1},`
  withdrawal = `{"move":"withdraw","times":1},`
  old_runs = to_cafes + withdrawal + to_cafes + `{"move":"pass_day","times":30},`
  new_runs = withdrawal + to_homes + withdrawal + to_homes + `{"move":"pass_day","times":`
  `{"seed":12,"runs":[` + old_runs + new_runs + "{last_days}" + `}],"old_runs":4}`
}

test "a save from both before and after buyers could forget plays on, and keeps its text" {
  set_time_limit(2m)
  tab = open_stored(half_old_save(30))
  expect text_of(tab, "#date, #cash") == "1 Mar 1955 | $42,850"
  expect tab.texts(css(".models small")) == [
    "Homes: 0 of 142 refunded",
    "Homes: 0 of 0 refunded",
    "Cafés: 0 of 133 refunded",
    "Cafés: 0 of 0 refunded",
  ]

  tab.click("Keep selling")
  wait(1m)
  tab.reload()
  expect text_of(tab, "#date, #cash") == "1 Feb 1956 | $61,038"
  expect tab.stored(:local, "factory") == half_old_save(360)
}

test "a save that can't be read is owned up to and kept, and gives a new factory" {
  text = each("splinters", `{"seed":-1}`)
  tab = open_stored(text)
  expect tab.is_visible(apology) and tab.has_text(css("dialog[open]"), "This is a new one")
  tab.click("Take a seat")
  expect text_of(tab, "#cash") == "$40,000"

  tab.click("Oak, $17")
  tab.reload()
  expect tab.count(css("dialog[open]")) == 0 and tab.attribute("Oak, $17", "aria-pressed") == "true"
  expect tab.stored(:local, "factory.unread") == text
}

// A good save, and each way that one can go bad.
fn saves() -> List<Text> {
  good = saved_game(1, launch(:cafes, 70, 3) + days(5))
  var texts: List<Text> = [good, "null", "[]", "\{}", good + "!"]
  for size in 0..good.size by 25 { texts.push(good.first_bytes(size)) }
  for (right, wrong) in [("70", "7000"), ("cafes", "pubs"), ("pass_day", "nap"), (":5", ":0")] {
    texts.push(good.replace(right, wrong))
  }

  texts
}

test "whatever was saved, either it comes back or the page says so until a new factory is saved" {
  set_time_limit(2m)
  text = saves()[each(0..saves().size)]
  tab = open_stored(text)
  for _ in 0..2 {
    is_back = text_of(tab, "#date") == "6 Jan 1955"
    expect tab.is_visible(apology) != is_back
    if not is_back { tab.click("Take a seat") }
    expect tab.count(css("dialog[open]")) == 0 and tab.stored(:local, "factory") == text
    tab.reload()
  }
}

test "once one tab has saved the new factory, another stops apologizing" {
  first = open_stored("splinters")
  second = open_tab("/")
  expect second.is_visible(apology)
  first.click("Take a seat")
  first.click("Oak, $17")
  second.click("Carry on here")
  expect second.count(css("dialog[open]")) == 0
}

test "a tab whose save has been cleared or spoiled carries on with its own game" {
  tab = open_factory(1, days(5))
  left = each(none, some("splinters"))
  tab.store(:local, "factory", left, is_heard: false)
  tab.click("Oak, $17")

  // The slot reports a save that's gone as a change, but not one that it can't read.
  if left is none { tab.click("Carry on here") }
  for _ in 0..2 { tab.click("Buy a rig · $2,500") }
  tab.reload()
  expect text_of(tab, "#date, #cash") == "6 Jan 1955 | $34,000"
}

test "two tabs take turns at one factory, and neither loses the other's moves" {
  first = open_factory(1)
  second = open_tab("/")
  first.click("Test 4 samples · $1,040")
  wait(1.1s)
  second.click("Carry on here")
  second.click("Buy a rig · $2,500")
  wait(10s)
  first.click("Carry on here")
  expect text_of(first, "#date, #cash") == "6 Jan 1955 | $35,460"
}

// A tab hears nothing while it's frozen, or in the back/forward cache.
test "a tab that slept through another's moves doesn't save over them" {
  tab = open_factory(1)
  tab.store(:local, "factory", saved_game(1, days(50)), is_heard: false)
  tab.click("Oak, $17")
  tab.reload()
  expect text_of(tab, "#date") == "21 Feb 1955"
}

// Each way that the page saves, as a game to start from and the controls to click in it.
fn ways_to_save() -> List<(List<Move>, List<Text>)> {
  testing: List<Move> = [:load(0), :choose(:oak)]
  selling = launch(:cafes, 70, 3)
  [
    (testing, ["Steel, $13"]),
    (testing, [css("td button")]),
    (testing, ["Buy a rig · $2,500"]),
    (testing, [rig_button(1, "Stop")]),
    (testing, [rig_button(2, "Load")]),
    (testing, ["Stop all"]),
    (testing, ["Keep testing"]),
    (testing, ["Sales", "Launch this chair"]),
    (selling, ["Keep selling"]),
    (selling, ["Withdraw this model", "Withdraw it"]),
    (selling, ["New factory", "Start over"]),
    (days(301), ["Open another factory"]),
  ]
}

test "whatever a tab that's behind is asked to do, it offers the newer game and leaves that whole" {
  set_time_limit(2m)
  (moves, controls) = ways_to_save()[each(0..ways_to_save().size)]
  tab = open_factory(1, moves)
  newer = saved_game(2, days(50))
  tab.store(:local, "factory", newer, is_heard: false)
  for control in controls { tab.click(control) }
  wait(1s)
  expect tab.stored(:local, "factory") == newer
  tab.click("Carry on here")
  wait(1s)
  expect text_of(tab, "#date, #cash") == "21 Feb 1955 | $30,000"
}

test "a question about withdrawing one model can't withdraw the next" {
  first = launch(:cafes, 70, 3)
  tab = open_factory(1, first)
  tab.click("Withdraw this model")
  tab.store(:local, "factory", saved_game(1, first + days(360) + launch(:homes, 70, 3)))
  tab.click("Carry on here")
  expect not tab.is_visible("Withdraw it")
  expect text_of(tab, "#progress") == "On sale: month 1 of 12"
}

test "whatever a tab was in the middle of, catching up leaves it as a reload would" {
  set_time_limit(2m)
  year = launch(:cafes, 70, 3) + days(360)
  tab = open_factory(1, year + launch(:homes, 70, 3))
  doings: List<List<Text>> = [
    ["New factory"],
    ["Withdraw this model"],
    ["Withdraw this model", "Withdraw it"],
    ["Keep selling"],
    [css(".models button:nth-of-type(1)")],
  ]
  for control in doings[each(0..doings.size)] { tab.click(control) }
  tab.store(:local, "factory", saved_game(2, launch(:schools, 60, 2)))
  tab.click("Carry on here")
  wait(1s)
  caught_up = tab.screen()
  tab.reload()
  expect caught_up == tab.screen()
}
