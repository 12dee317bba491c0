import test_tabs
import ./helpers { days, open_factory, saved_game, text_of }

with test_tabs

// A tab hears nothing while it's frozen, or in the back/forward cache.
test "a tab that slept through another's moves doesn't save over them" {
  tab = open_factory(1)
  tab.store(:local, "factory", saved_game(1, days(50)), is_heard: false)
  tab.click("Oak, $17")
  tab.reload()
  expect text_of(tab, "#date") == "21 Feb 1955"
}
