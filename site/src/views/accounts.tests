import test_tabs { css }
import ../helpers/controls { text_of }
import ../helpers/moves { days, launch }
import ../helpers/opening { open_factory }
import ../rules/game { Move }

with test_tabs

test "the ledger splits the money by year, and ends at today's cash" {
  tab = open_factory(1, [Move.buy_rig, Move.load(0)] + days(40) + launch(:cafes, 70, 3) + days(330))
  tab.click("Books")

  // Ten shipments of 256 fall in the first year, and the eleventh in the second.
  expect text_of(tab, "tbody td")
    == "1955 | $179,200 | $0 | $66,560 | $2,760 | $72,000 | $77,880 | "
      + "1956 | $17,920 | $0 | $6,656 | $0 | $2,000 | $87,144"
  expect text_of(tab, "#cash") == "$87,144"
  expect text_of(tab, ".balances .amount") == "$90k | $60k | $30k | $0 | −$30k"
  expect tab.attribute(css(".balances g:last-of-type .up"), "height") == "72.62%"
}

test "a new factory's books are empty" {
  tab = open_factory(1)
  tab.click("Books")
  expect tab.is_visible("Not a dollar has moved yet.")
}
