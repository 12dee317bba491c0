import test_tabs { css }
import ../helpers { days, open_factory, text_of }
import ../rules/game { Move }

test "the notebook compares designs, and brings one back" with test_tabs {
  loads: List<Move> = [:load(0), :load(1), :choose(:plywood), :choose(:oak), :load(2)]
  tab = open_factory(2, loads + days(25))
  expect text_of(tab, ".notebook tbody td")
    == "Oak · Bolts · Plywood | 1 | 10,000 | 0 | 0 | 0 | Pine · Bolts · Cane | 2 | 10,000 | 0 | 0 | 1"
  tab.click(css("td button", text: "Pine · Bolts · Cane"))
  expect text_of(tab, ".board [aria-pressed=true] b") == "Pine | Bolts | Cane"
}
