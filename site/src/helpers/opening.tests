// Ways to open the page.
import json
import test_tabs { BrowserTab, open_blank_tab }
import ../rules/game { Move }
import ../rules/save { Save }
import ../rules/wear { Seed }

pub fn saved_game(seed: Seed, moves: [Move]) -> Text {
  var save = Save(seed)
  for move in moves { save.record(move) }
  json.encode(save)
}

// Opens the page on a saved game.
pub fn open_factory(seed: Seed, moves: [Move] = []) -> BrowserTab {
  tab = open_blank_tab()
  tab.store(:local, "factory", saved_game(seed, moves))
  tab.visit("/")
  tab
}

pub fn open_on_phone(seed: Seed, moves: [Move] = []) -> BrowserTab {
  tab = open_blank_tab()
  tab.add_touch_screen()
  tab.resize(390, 844)
  tab.store(:local, "factory", saved_game(seed, moves))
  tab.visit("/")
  tab
}
