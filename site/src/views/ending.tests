import test_tabs { css, wait }
import ../helpers/controls { text_of }
import ../helpers/moves { days, launch, ten_years, whole_lease }
import ../helpers/opening { open_factory }
import ../rules/game { Move }

with test_tabs

expect rank(-5) == "Rock Bottom" and rank(400_000) == "Sitting Pretty"

test "the score waits for the last warranty, and only refunds are paid meanwhile" {
  set_time_limit(2m)
  tab = open_factory(1, ten_years())
  tab.click("Keep selling")
  wait(1s)
  tab.click("Close the factory")
  expect not tab.is_visible("What your suppliers never told you")
  tab.click("Wait for the post")
  wait(1m)
  expect text_of(tab, "#date, #outstanding") == "1 Jan 1969 | 0"
  expect tab.is_visible("You retire with {text_of(tab, "#cash")}")
  expect tab.is_visible("What your suppliers never told you")

  tab.click("Books")
  cells = tab.texts(css("tbody td"))
  [year, sales, refunds, _, _, rent, _] = cells[cells.size - 7..] else panic("a row has 7 cells")
  expect year == "1968" and sales == "$0" and refunds != "$0" and rent == "$0"
}

test "old returns sink a factory, which then learns why and can start again" {
  tab = open_factory(2, launch(:schools, 60, 5) + days(360) + launch(:homes, 30, 1))
  tab.click("Keep selling")
  wait(1m)
  tab.click("Keep selling")  // The clock stopped once, to warn of the overdraft.
  wait(1m)
  expect tab.is_visible("The bottom has fallen out")
  expect tab.has_text(css("[data-part=cane]"), "Sudden fatigue")
  [_, returned, paid] = tab.texts(css(".verdict dd")) else panic("there are three figures")
  expect paid == dollars(60 * (returned.replace(",", "").to_int() else 0))

  tab.click("Open another factory")
  tab.reload()
  expect text_of(tab, "#date, #cash") == "1 Jan 1955 | $40,000" and tab.is_visible("Drawing board")
}

test "testing ends once it's too late to sell anything" {
  set_time_limit(2m)
  moves = ten_years()
  tab = open_factory(1, moves[..moves.size - 30] + [Move.withdraw, Move.load(0)])
  tab.click("Keep testing")
  wait(1m)
  expect text_of(tab, "#date") == "2 Dec 1964" and tab.is_visible("Wait for the post")
}

test "a factory can retire in debt" {
  set_time_limit(2m)
  tab = open_factory(5, whole_lease(68, 3))
  tab.click("Wait for the post")
  wait(1m)
  tab.click("Wait for the post")  // The clock stopped once, to warn of the overdraft.
  wait(1m)
  expect tab.is_visible("You retire with −$768")
  expect text_of(tab, "#date, #rank") == "1 Jan 1968 | Rock Bottom"
}

test "a factory that only paid its rent has nothing to show, and is still told the secrets" {
  tab = open_factory(12, days(301))
  expect text_of(tab, "#date, #cash") == "2 Nov 1955 | −$20,200"
  expect tab.is_visible("You never launched one.")
  expect text_of(tab, ".verdict :is(dt, dd)")
    == "Broken on purpose | 0 | Sent back | 0 | Paid in refunds | $0"
  expect text_of(tab, "[data-part=pine] small") == "48k sittings | Wore out slowly"
  expect text_of(tab, "[data-part=hairpin] small") == "23k sittings | Sudden fatigue"
  expect text_of(tab, "[data-part=bubble] small") == "40k sittings | Some were duds"
}

test "the lease ends after its tenth year, and the score is what the last refunds leave" {
  set_time_limit(2m)
  tab = open_factory(1, ten_years())
  expect text_of(tab, ".masthead .date dt, #date") == "Year 10 of 10 | 30 Dec 1964"
  tab.click("Keep selling")
  wait(1s)
  expect text_of(tab, ".masthead .date dt, #date, #cash")
    == "After the lease | 1 Jan 1965 | $328,952"
  expect tab.is_visible("The lease leaves no time for another model.")
  tab.click("Close the factory")
  tab.click("Wait for the post")
  wait(1m)
  expect tab.is_visible("You retire with $255,242")
  expect text_of(tab, "#date, #rank") == "1 Jan 1969 | Backbencher"
  expect tab.texts(css(".verdict dd"))[1..] == ["4,169", "$291,830"]
}
