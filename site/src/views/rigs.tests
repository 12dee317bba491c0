// In factory 1, the first chair's joints break at sitting 17,366, and the next three last longer.
import test_tabs { css, wait }
import ../helpers/controls { rig_button, text_of }
import ../helpers/moves { days }
import ../helpers/opening { open_factory }

with test_tabs

test "testing costs samples and days, and shows what broke" {
  tab = open_factory(1)
  tab.click("Test 4 samples · $1,040")
  wait(2.1s)
  tab.click(rig_button(2, "Stop"))
  wait(8s)
  tab.click("Pause")
  wait(5s)
  expect tab.texts(css(".counter")) == ["17,366", "0", "20,000", "20,000"]
  expect tab.texts(css(".state")) == ["Joints broke", "Empty", "Standing", "Standing"]
  expect tab.attribute(css(".rigs [data-broken]"), "data-broken") == "joints"
  expect text_of(tab, "#date, #cash") == "21 Feb 1955 | $28,960"

  tab.click("Keep testing")
  expect text_of(tab, "#cash") == "$28,960"
}

test "rigs can be bought until there are ten" {
  tab = open_factory(1)
  for _ in 0..6 { tab.click("Buy a rig · $2,500") }
  expect tab.count(css(".machine")) == 10 and not tab.is_visible("Buy a rig · $2,500")
  expect text_of(tab, "#cash") == "$25,000"
}

test "a poor factory loads what it can afford, and is warned when it's overdrawn" {
  tab = open_factory(1, days(197))
  tab.click("Test 2 samples · $520")
  wait(2s)
  expect text_of(tab, "#cash") == "−$120"
  expect tab.is_visible("You're overdrawn. The bank closes you below −$20,000.")
  expect tab.has_text(css("#overdrawn"), "$6,000 in rent, and the bank will lend you $19,880 more")
}

test "a double click loads one sample, and leaves it on the rig" {
  tab = open_factory(1)
  tab.double_click(rig_button(1, "Load"))
  expect text_of(tab, "#cash, .state") == "$39,740 | Standing | Empty | Empty | Empty"
}

test "rigs that hold an earlier design say so, and can all be stopped at once" {
  tab = open_factory(1, [:load(0), :load(3), :pass_day, :choose(:oak)])
  expect text_of(tab, ".other-design") == "Pine · Bolts · Cane | Pine · Bolts · Cane"
  tab.click("Stop all")
  tab.click("Test 4 samples · $1,440")
  expect tab.count(css(".other-design")) == 0
}

test "samples that are stopped at once still cost money, until there's none for another" {
  set_time_limit(2m)
  tab = open_factory(12)
  for _ in 0..6 { tab.click("Buy a rig · $2,500") }
  expect tab.is_visible("The lab is full")
  for part in ["Oak, $17", "Dovetail, $15", "Leather, $24"] { tab.click(part) }
  for _ in 0..4 {
    tab.click("Test 10 samples · $5,600")
    tab.click("Stop all")
  }

  expect text_of(tab, "#cash") == "$2,600"
  tab.click("Test 4 samples · $2,240")
  tab.click("Stop all")
  expect text_of(tab, "#cash, .clock") == "$360 | No cash for samples"
  expect tab.texts(css(".notebook tbody td"))[..2] == ["Oak · Dovetail · Leather", "44"]
  tab.press_in("No cash for samples", "enter")
  wait(1m)
  expect text_of(tab, "#date, #cash") == "1 Jan 1955 | $360"
}
