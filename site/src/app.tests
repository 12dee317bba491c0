// The page as a whole. Each of its parts has tests of its own.
import test_tabs { css, open_tab, wait }
import ./helpers/controls { tab_for, text_of }
import ./helpers/moves { days, launch }
import ./helpers/opening { apology, open_factory }
import ./rules/game { Move }
import ./rules/wear { Seed }

with test_tabs

test "a newcomer is told how to play, and someone coming back can ask" {
  tab = open_tab("/")
  expect not tab.is_visible(apology)
  tab.click("Take a seat")
  tab.click("Oak, $17")
  tab.reload()
  expect not tab.is_visible("Take a seat")
  tab.click("Test 4 samples · $1,440")
  tab.click("How to play")
  wait(1m)
  tab.click("Take a seat")
  expect text_of(tab, "#date") == "1 Jan 1955"
}

// It plays by the keys, which are much quicker to test than clicks.
test "the README's first chair sells as it says, in a factory that's drawn at random" {
  set_time_limit(2m)
  var seeds = Set<Text>()
  for browser in ["home", "work", "school"] {
    tab = open_tab("/", browser: browser)
    tab.press_in("Take a seat", "enter")
    expect text_of(tab, "#cash, .board [aria-pressed=true] b") == "$40,000 | Pine | Bolts | Cane"
    tab.press_in("Test 4 samples · $1,040", "enter")
    wait(5s)
    for button in ["Pause", "Set price and warranty"] { tab.press_in(button, "enter") }
    expect text_of(tab, ".markets [aria-pressed=true] b, #years, #price") == "Cafés | 3 years | $80"
    expect text_of(tab, "#orders").starts_with("212 orders a month.")
    for button in ["Launch this chair", "Keep selling"] { tab.press_in(button, "enter") }
    wait(12.5s)
    expect tab.texts(css("dialog[open] dd"))[..2] == ["$203,520", "2,544 sold"]
    tab.press_in("Design the next chair", "enter")
    expect tab.is_visible("Drawing board")
    seeds.add((tab.stored(:local, "factory") else panic("it wasn't saved")).cut(',').0)
    tab.close()
  }

  expect seeds.size == 3
}

fn read_every_room(seed: Seed, moves: [Move]) -> List<Text> {
  tab = open_factory(seed, moves)
  var screens: List<Text> = [tab.screen()]
  for room in ["Sales", "Returns", "Books"] {
    tab.click(room)
    screens.push(tab.screen())
  }

  tab.close()
  screens
}

// Factory 1's cane is sound, and factory 2's has fatigue.
test "until a chair breaks, no room's words give the suppliers away" {
  moves = [Move.load(0)] + days(10) + each(days(0), launch(:homes, 70, 3) + days(40))
  expect read_every_room(1, moves) == read_every_room(2, moves)
}

test "every room fits a phone" {
  set_time_limit(2m)
  tab = open_factory(2, launch(:schools, 60, 2) + days(360) + [Move.load(0)] + days(30))
  tab.resize(360, 740)
  for room in Room.all {
    tab.click(tab_for(room))
    expect not tab.overflows_horizontally(css("html"))
  }
}

// Nine years of this sell 57,636 chairs, and 24,268 of them have come back.
test "a tenth year with a flood of returns fits the smallest phone, and draws only what shows" {
  set_time_limit(4m)
  var moves: List<Move> = [:choose(:steel), :choose(:plywood)]
  for _ in 0..9 { moves += launch(:schools, 70, 10) + days(360) }
  tab = open_factory(8, moves)
  tab.resize(320, 740)
  tab.type("Chart a part", "Bolted joints")
  expect text_of(tab, ".parts-book .basis")
    == "This rests on no samples and 57,636 customers' chairs."
  for line in ["tested", "band"] {
    expect (tab.attribute(css(".parts-book .{line}"), "d") else panic("there's no line")).size
      < 25_000
  }

  for room in [Room.lab, :sales, :returns] {
    tab.click(tab_for(room))
    expect not tab.overflows_horizontally(css("html"))
    expect not tab.overflows_horizontally(css(".masthead dl"))
  }
}

test "clicking at random never breaks the page" {
  set_time_limit(2m)
  tab = open_factory(2, launch(:schools, 60, 2) + days(each(100, 360, 900)))
  tab.run_random_steps(60)
}
