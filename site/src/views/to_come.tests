import test_tabs { css, wait }
import ../helpers/controls { tab_for, text_of }
import ../helpers/moves { days, launch, samples, two_models, whole_lease }
import ../helpers/opening { open_factory }

with test_tabs

test "each model has its own sum, and their total is beside the cash" {
  tab = open_factory(12, two_models())
  expect text_of(tab, "#to-come") == "$11,829"
  tab.click(tab_for(:returns))
  expect text_of(tab, ".models .expected") == "$7,564 | $4,265"
  expect tab.texts(css(".figures .to-come dd")).first() == "$4,265"
}

test "each covered chair counts at its own price, and for its own warranty" {
  tab = open_factory(2, samples(4) + days(35) + launch(:cafes, 80, 2))
  figures = "#to-come, .figures .to-come dd"
  expect text_of(tab, figures) == "$0 | $0 | worst case $0"
  tab.click("Keep selling")
  wait(1.1s)
  tab.click("Pause")
  expect text_of(tab, "#outstanding") == "152"
  expect text_of(tab, figures) == "$9,120 | $9,120 | worst case $12,160"

  tab.type("Price", "60")
  tab.type("Warranty", "1")
  tab.click("Keep selling")
  wait(1.1s)
  expect text_of(tab, figures) == "$9,120 | $9,120 | worst case $23,080"
  expect text_of(tab, "#cash") == "$34,356"
}

test "a sum says so if a warranty runs past what's known" {
  tab = open_factory(12, launch(:cafes, 95, 5) + days(360))
  expect text_of(tab, "#date, #cash, #to-come") == "1 Jan 1956 | $156,947 | at least $2,857"
  expect tab.has_text(css(".reading"), "After 4,950 sittings")
  tab.click(tab_for(:returns))
  expect text_of(tab, ".figures .to-come dd") == "at least $2,857 | worst case $260,395"
  expect text_of(tab, ".models .to-come")
    == "Refunds to come: at least $2,857 | Worst case: $260,395"
}

test "the total stays until the game ends, and the score ignores it" {
  set_time_limit(2m)
  tab = open_factory(5, whole_lease(68, 3))
  expect text_of(tab, "#date, #cash, #to-come") == "1 Jan 1965 | $44,180 | $41,542"
  expect tab.texts(css(".models .expected"))
    == ["$1,036", "$35,478", "$5,028"] + List<Text>.filled(7, "$0")
  for _ in 0..2 {  // The clock stops once, to warn of the overdraft.
    tab.click("Wait for the post")
    wait(1m)
  }

  expect text_of(tab, "#date, #cash") == "1 Jan 1968 | −$768" and tab.count(css("#to-come")) == 0
}

test "a bankrupt factory has no total, though it has chairs that are still covered" {
  tab = open_factory(2, launch(:schools, 60, 5) + days(1_000))
  expect tab.is_visible("The bottom has fallen out") and text_of(tab, "#outstanding") != "0"
  expect tab.count(css("#to-come")) == 0
}
