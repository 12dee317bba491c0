import json
import test_tabs { BrowserTab, open_blank_tab }
import ./rules/game { Move }
import ./rules/save { Save }
import ./rules/wear { Seed }

pub fn days(count: Size) -> List<Move> { List.filled(count, Move.pass_day) }

// Opens the page on a saved game.
pub fn open_factory(seed: Seed, moves: [Move] = []) -> BrowserTab {
  var save = Save(seed)
  for move in moves { save.record(move) }
  tab = open_blank_tab()
  tab.store(:local, "factory", json.encode(save))
  tab.visit("/")
  tab
}
