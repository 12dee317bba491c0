import test_tabs { BrowserTab, css }
import ./helpers/moves { ten_years }
import ./helpers/opening { open_factory }
import ./rules/game { Move }
import ./rules/parts { Part, Slot }

with test_tabs

// Eight years of sales, and then samples of the design with the longest name and of every part.
fn every_part_tested() -> List<Move> {
  var designs: List<List<Part>> = [[:hairpin, :snap, :plywood]]
  for i in 0..5 { designs.push(Slot.all.map(slot => slot.choices()[i])) }

  var moves: List<Move> = ten_years()[..8 * 361]
  for parts in designs {
    moves += parts.map(part => Move.choose(part)) + [Move.load(0), Move.pass_day, Move.stop(0)]
  }

  moves
}

fn expect_whole_cells(tab: BrowserTab) {
  expect not tab.overflows_horizontally(css("td, td button"))
  cells = tab.bounding_boxes(css("td:has(button)"))
  for i, name in tab.bounding_boxes(css("td button")) {
    expect cells[i].y <= name.y and name.y + name.height <= cells[i].y + cells[i].height
  }
}

test "no table cuts off what's in a cell, at any width" {
  set_time_limit(4m)
  tab = open_factory(1, every_part_tested())
  expect tab.is_visible("Hairpin · Snap-fit · Plywood")
  widths: List<Int> = [320, 390, 512, 640, 768, 769, 800, 959, 960, 1024, 1152, 1280, 1440, 1920]
  for width in widths {
    tab.resize(width, 800)
    expect_whole_cells(tab)
  }

  tab.click("Books")
  for width in widths {
    tab.resize(width, 800)
    expect not tab.overflows_horizontally(css("td"))
  }
}
