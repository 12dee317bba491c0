import test_tabs { BrowserTab, css }
import ../helpers/controls { read_chart_at, text_of }
import ../helpers/moves { days, launch, new_legs_and_seat, samples, short_warranty }
import ../helpers/opening { open_factory }
import ../rules/game { Move }

with test_tabs

// The book's line for a part, after its name.
fn line_for(tab: BrowserTab, part: Str) -> Text {
  cells = tab.texts(css(".parts-book tbody td"))
  at = cells.find(part) else panic("that part isn't in the book")
  cells[at + 1..at + 7].join(" | ")
}

test "a break that came after its warranty isn't in the book" {
  tab = open_factory(2, short_warranty())
  expect text_of(tab, "#date") == "1 Feb 1957"
  expect line_for(tab, "Cane seat") == "182 | 2 | 5,400 | unknown | unknown | unknown"
  expect line_for(tab, "Pine legs") == "4,250 | 18 | 5,520 | unknown | unknown | unknown"
}

test "a part survives until another breaks, and one that has always broken is known to be gone" {
  tab = open_factory(2, samples(4) + days(35))
  expect line_for(tab, "Cane seat") == "4 | 4 | 13,823 | 75% | 0% | 0%"
  expect line_for(tab, "Pine legs") == "4 | 0 | 13,823 | 100% | unknown | unknown"
  expect line_for(tab, "Bolted joints") == "4 | 0 | 13,823 | 100% | unknown | unknown"
  expect line_for(tab, "Oak legs") == "0 | 0 | untried | unknown | unknown | unknown"
}

test "a part's record comes from every design that had it" {
  tab = open_factory(1, new_legs_and_seat())
  expect line_for(tab, "Bolted joints") == "7 | 1 | 24,000 | 100% | 86% | unknown"
}

test "the book lists the parts that can be ordered, and a part is untried until it's sat on" {
  tab = open_factory(1, samples(2))
  expect tab.count(css(".parts-book tbody tr")) == 9 and tab.is_disabled("Chart a part")
  expect line_for(tab, "Pine legs") == "2 | 0 | untried | unknown | unknown | unknown"
  tab.close()

  later = open_factory(2, short_warranty())
  expect later.count(css(".parts-book tbody tr")) == 10 and later.is_visible("Hairpin legs")
}

test "any tried part can be charted from the keyboard, and the design stays as it is" {
  tab = open_factory(1, new_legs_and_seat())
  saved = tab.stored(:local, "factory")
  expect text_of(tab, ".parts-book option")
    == "Chart a part… | Pine legs | Steel legs | Bolted joints | Plywood seat | Cane seat"
  tab.press_in("Chart a part", "down")
  expect text_of(tab, ".parts-book .basis") == "This rests on 3 samples and no customers' chairs."

  tab.type("Chart a part", "Bolted joints")
  read_chart_at(tab, ".parts-book", 17_500)
  expect text_of(tab, ".parts-book .reading")
    == "After 17,500 sittings on the rigs: 86% standing (likely 62% to 96%)."
  expect tab.count(css(".parts-book .marker")) == 7 and tab.count(css(".parts-book .band")) == 1
  expect text_of(tab, ".board [aria-pressed=true] b") == "Steel | Bolts | Plywood"
  expect tab.stored(:local, "factory") == saved
}

// The rows that are too low for a second line of text.
fn single_lines(tab: BrowserTab) -> List<Text> {
  rows = css(".parts-book tbody tr")
  boxes = tab.bounding_boxes(rows)
  var lines = List<Text>()
  for i, text in tab.texts(rows) {
    if boxes[i].height < 45.0 { lines.push(text) }
  }

  lines
}

test "on a phone an untried part takes one line, and a tried one shows all its figures" {
  tab = open_factory(12, samples(4) + days(10) + launch(:cafes, 80, 3) + [Move.withdraw])
  tab.resize(390, 800)
  for part in ["Pine legs", "Bolted joints", "Cane seat"] {
    expect line_for(tab, part) == "4 | 0 | 4,000 | unknown | unknown | unknown"
  }

  expect single_lines(tab) == [
    "Oak legs untried",
    "Steel legs untried",
    "Glue joints untried",
    "Dovetail joints untried",
    "Plywood seat untried",
    "Leather seat untried",
  ]
}

// The rows are cards up to 768 pixels. Schools ordered 900 × 164 / 184 chairs, which came last
// night.
test "an untried part's line has its chairs, for as long as the rows are cards" {
  set_time_limit(2m)
  sale = [Move.choose(:dovetail)] + launch(:schools, 20, 10) + days(30) + [Move.withdraw]
  tab = open_factory(12, sale + [Move.choose(:oak), Move.load(0)])
  for width in [320, 768] {
    tab.resize(width, 800)
    expect single_lines(tab).size == 9 and not tab.overflows_horizontally(css(".parts-book tr"))
    expect single_lines(tab).filter(line => line.contains("chair")) == [
      "Pine legs untried · 802 chairs",
      "Oak legs untried · 1 chair",
      "Dovetail joints untried · 803 chairs",
      "Cane seat untried · 803 chairs",
    ]
  }

  tab.resize(769, 800)
  expect line_for(tab, "Oak legs") == "1 | 0 | untried | unknown | unknown | unknown"
}
