import test_tabs { css }
import ../helpers/controls { text_of }
import ../helpers/moves { days, launch }
import ../helpers/opening { open_factory }
import ../rules/game { Move }

test "the notebook compares designs, and brings one back" with test_tabs {
  loads: List<Move> = [:load(0), :load(1), :choose(:plywood), :choose(:oak), :load(2)]
  tab = open_factory(2, loads + days(25))
  expect text_of(tab, ".notebook tbody td")
    == "Oak · Bolts · Plywood | 1 | 10,000 | 0 | 0 | 0 | Pine · Bolts · Cane | 2 | 10,000 | 0 | 0 | 1"
  tab.click(css("td button", text: "Pine · Bolts · Cane"))
  expect text_of(tab, ".board [aria-pressed=true] b") == "Pine | Bolts | Cane"
}

test "designs that differ only in their seats can be told apart" with test_tabs {
  set_time_limit(2m)
  years = launch(:cafes, 80, 3) + days(360) + launch(:homes, 80, 3) + days(360)
  loads: List<Move> = [:load(0), :choose(:leather), :load(1), :choose(:plywood), :load(2)]
  tab = open_factory(12, years + [Move.choose(:hairpin), Move.choose(:dovetail)] + loads)
  for width in [320, 800, 1024, 1280, 1920] {
    tab.resize(width, 800)
    expect text_of(tab, ".notebook td button")
      == "Hairpin · Dovetail · Cane | Hairpin · Dovetail · Leather | Hairpin · Dovetail · Plywood"
    expect not tab.overflows_horizontally(css(".notebook td:first-child, .notebook td button"))
    table_box = tab.bounding_box(css(".notebook .data-table"))
    last = tab.bounding_box(css("td button", showing: "Plywood"))
    expect last.y + last.height <= table_box.y + table_box.height
  }
}
