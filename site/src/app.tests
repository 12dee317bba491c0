import test_tabs { css, open_tab, wait }
import ./helpers/controls { tab_for, text_of }
import ./helpers/moves { days, launch }
import ./helpers/opening { open_factory, open_stored, saved_game }
import ./rules/game { Move }
import ./rules/wear { Seed }

with test_tabs

const apology = "Your saved factory couldn't be read"

test "a newcomer is told how to play, and someone coming back can ask" {
  tab = open_tab("/")
  expect not tab.is_visible(apology)
  tab.click("Take a seat")
  tab.click("Oak, $17")
  tab.reload()
  expect not tab.is_visible("Take a seat")
  tab.click("Test 4 samples · $1,440")
  tab.click("How to play")
  wait(1m)
  tab.click("Take a seat")
  expect text_of(tab, "#date") == "1 Jan 1955"
}

test "the help explains the estimates, and the keyboard can open that" {
  tab = open_factory(1)
  tab.click("How to play")
  expect not tab.is_visible(css("details ul"))
  tab.press_in("Take a seat", "tab")
  tab.press("enter")
  expect tab.is_visible(css("details ul"))
  expect text_of(tab, "details b")
    == "What buyers will pay | A design's curve | The parts book | Going by its parts"
      + " | Refunds to come | “At least”"
}

test "the help says when buyers forget a model" {
  tab = open_factory(1)
  tab.click("How to play")
  tab.click(css("summary"))
  expect tab.has_text(css("#forgetting"), "within 29 days of its launch")
  expect tab.has_text(css("#forgetting"), "From the 30th day it counts, even if nobody ordered it.")
}

test "starting over asks first" {
  tab = open_factory(1, days(5))
  tab.click("New factory")
  tab.click("Cancel")
  expect text_of(tab, "#cash") == "$39,000"
  tab.click("New factory")
  tab.click("Start over")
  expect text_of(tab, "#cash") == "$40,000"
}

test "two tabs take turns at one factory, and neither loses the other's moves" {
  first = open_factory(1)
  second = open_tab("/")
  first.click("Test 4 samples · $1,040")
  wait(1.1s)
  second.click("Carry on here")
  second.click("Buy a rig · $2,500")
  wait(10s)
  first.click("Carry on here")
  expect text_of(first, "#date, #cash") == "6 Jan 1955 | $35,460"
}

test "a save that can't be read is owned up to and kept, and gives a new factory" {
  text = each("splinters", `{"seed":-1}`)
  tab = open_stored(text)
  expect tab.is_visible(apology) and tab.has_text(css("dialog[open]"), "This is a new one")
  tab.click("Take a seat")
  expect text_of(tab, "#cash") == "$40,000"

  tab.click("Oak, $17")
  tab.reload()
  expect tab.count(css("dialog[open]")) == 0 and tab.attribute("Oak, $17", "aria-pressed") == "true"
  expect tab.stored(:local, "factory.unread") == text
}

// A good save, and each way that one can go bad.
fn saves() -> List<Text> {
  good = saved_game(1, launch(:cafes, 70, 3) + days(5))
  var texts: List<Text> = [good, "null", "[]", "\{}", good + "!"]
  for size in 0..good.size by 25 { texts.push(good.first_bytes(size)) }
  for (right, wrong) in [("70", "7000"), ("cafes", "pubs"), ("pass_day", "nap"), (":5", ":0")] {
    texts.push(good.replace(right, wrong))
  }

  texts
}

test "whatever was saved, either it comes back or the page says so until a new factory is saved" {
  set_time_limit(2m)
  text = saves()[each(0..saves().size)]
  tab = open_stored(text)
  for _ in 0..2 {
    is_back = text_of(tab, "#date") == "6 Jan 1955"
    expect tab.is_visible(apology) != is_back
    if not is_back { tab.click("Take a seat") }
    expect tab.count(css("dialog[open]")) == 0 and tab.stored(:local, "factory") == text
    tab.reload()
  }
}

test "once one tab has saved the new factory, another stops apologizing" {
  first = open_stored("splinters")
  second = open_tab("/")
  expect second.is_visible(apology)
  first.click("Take a seat")
  first.click("Oak, $17")
  second.click("Carry on here")
  expect second.count(css("dialog[open]")) == 0
}

fn read_every_room(seed: Seed, moves: [Move]) -> List<Text> {
  tab = open_factory(seed, moves)
  var screens: List<Text> = [tab.screen()]
  for room in ["Sales", "Returns", "Books"] {
    tab.click(room)
    screens.push(tab.screen())
  }

  tab.close()
  screens
}

// Factory 1's cane is sound, and factory 2's has fatigue.
test "until a chair breaks, no room's words give the suppliers away" {
  moves = [Move.load(0)] + days(10) + each(days(0), launch(:homes, 70, 3) + days(40))
  expect read_every_room(1, moves) == read_every_room(2, moves)
}

test "every room fits a phone" {
  set_time_limit(2m)
  tab = open_factory(2, launch(:schools, 60, 2) + days(360) + [Move.load(0)] + days(30))
  tab.resize(360, 740)
  for room in Room.all {
    tab.click(tab_for(room))
    expect not tab.overflows_horizontally(css("html"))
  }
}

// Nine years of this sell 57,636 chairs, and 24,268 of them have come back.
test "a tenth year with a flood of returns fits the smallest phone, and draws only what shows" {
  set_time_limit(4m)
  var moves: List<Move> = [:choose(:steel), :choose(:plywood)]
  for _ in 0..9 { moves += launch(:schools, 70, 10) + days(360) }
  tab = open_factory(8, moves)
  tab.resize(320, 740)
  tab.type("Chart a part", "Bolted joints")
  expect text_of(tab, ".parts-book .basis")
    == "This rests on no samples and 57,636 customers' chairs."
  for line in ["tested", "band"] {
    expect (tab.attribute(css(".parts-book .{line}"), "d") else panic("there's no line")).size
      < 25_000
  }

  for room in [Room.lab, :sales, :returns] {
    tab.click(tab_for(room))
    expect not tab.overflows_horizontally(css("html"))
    expect not tab.overflows_horizontally(css(".masthead dl"))
  }
}

test "clicking at random never breaks the page" {
  set_time_limit(2m)
  tab = open_factory(2, launch(:schools, 60, 2) + days(each(100, 360, 900)))
  tab.run_random_steps(60)
}
