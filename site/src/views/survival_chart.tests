import test_tabs { css }
import ../helpers/controls { read_chart_at, tab_for, text_of }
import ../helpers/moves { days, launch, new_legs_and_seat, samples, two_models, unfinished_tests }
import ../helpers/opening { open_factory }
import ../rules/game { Move }

with test_tabs

// Half survive. It would be a third if the stopped one counted as broken, and two thirds if as
// sound.
test "the chart counts a stopped test as a survival up to that point" {
  tab = open_factory(1, unfinished_tests())
  expect tab.attribute(css("path.tested"), "d") == "M0 0V0H20V0H86.83V50H100V50"
  expect tab.attribute(css(".marker[data-slot=joints]"), "cx") == "86.83%"
  expect tab.attribute(css(".marker:first-of-type"), "cy") == "0%"
  expect tab.attribute(css("path.band"), "d")
    == "M0 0V0H20V0H86.83V16.42H100V83.58H86.83V45.09H20V35.38H0Z"
  expect tab.count(css(".marker:not([data-slot])")) == 2
  expect text_of(tab, ".tick") == "0 | 4k | 8k | 12k | 16k | 20k"
  expect text_of(tab, ".remaining") == "3 | 3 | 2 | 2 | 2 | 1"
  expect text_of(tab, ".reading")
    == "After 20,000 sittings on the rigs: 50% standing (likely 16% to 84%)."
  expect text_of(tab, "#equivalent")
    == "The longest test equals 6.9 years in a home, 3.7 in a café or 2.2 in a school."
}

test "each design has a chart of its own" {
  tab = open_factory(1, unfinished_tests())
  tab.click("Oak, $17")
  expect text_of(tab, ".reading") == "No rig has sat on this design."
  tab.click("Pine, $7")
  expect tab.count(css(".marker")) == 3
}

test "the lab's chart counts the customers of every model, and marks only the samples" {
  tab = open_factory(12, two_models())
  expect text_of(tab, "#date, .basis")
    == "1 Mar 1957 | This rests on 4 samples and 4,332 customers' chairs."
  expect tab.count(css(".marker")) == 4
  expect tab.texts(css(".side")).last() == "chairs"
  expect tab.texts(css(".remaining")).first() == "4,336"
  read_chart_at(tab, "figure", 8_600)
  expect text_of(tab, ".reading") == "After 8,600 sittings: 98% standing (likely 97% to 98%)."
  read_chart_at(tab, "figure", 10_800)
  expect text_of(tab, ".reading") == "After 10,800 sittings: 96% standing (likely 66% to 97%)."
  expect tab.texts(css("tbody td"))[..2] == ["Pine · Bolts · Cane", "4"]

  // Returns keeps the two apart.
  tab.click(tab_for(:returns))
  expect tab.texts(css(".remaining")).first() == "4"
  expect tab.has_text(css(".reading"), "sittings on the rigs")
}

test "a design that only customers have sat on isn't said to have been tested" {
  tab = open_factory(1, launch(:cafes, 70, 3) + days(360))
  expect text_of(tab, "#equivalent")
    == "The longest use seen equals 1.7 years in a home, 0.9 in a café or 0.6 in a school."
  tab.click("Sales")
  expect text_of(tab, "#coverage")
    == "What you've seen covers 30% of this warranty. The rest is a guess."  // 4,950 of 16,200
}

// One of seven bolts broke at 17,366 sittings, and the pine has only been seen to 17,600.
test "both charts draw a design by its parts, as far as all three are known" {
  tab = open_factory(1, new_legs_and_seat() + [Move.choose(:pine)])
  tab.click(each("Test lab", "Sales"))
  expect tab.attribute(css("path.by-parts"), "d") == "M0 0V0H86.83V14.29H88V14.29"
  expect tab.attribute(css("path.tested"), "d") == "M0 0V0"
  expect text_of(tab, ".parts-reading") == "By its parts, after 17,600 sittings: 86% standing."
  read_chart_at(tab, "figure", 17_700)
  expect text_of(tab, ".parts-reading") == "By its parts, after 17,700 sittings: nobody knows."
}

test "with an untried part there's no line, though a chair is known not to outlast another part" {
  tab = open_factory(2, samples(4) + days(35) + [Move.choose(:oak)])
  expect tab.attribute(css("path.by-parts"), "d") == "M0 0V0"
  expect text_of(tab, ".parts-reading") == "By its parts: nothing has sat on Oak legs."
  read_chart_at(tab, "figure", 13_900)
  expect text_of(tab, ".parts-reading") == "By its parts, after 13,900 sittings: 0% standing."
}
