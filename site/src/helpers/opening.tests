// Ways to open the page.
import json
import test_tabs { BrowserTab, open_blank_tab }
import ../rules/game { Move }
import ../rules/save { Save }
import ../rules/wear { Seed }

pub fn saved_game(seed: Seed, moves: [Move]) -> Text {
  var save = Save(seed)
  for move in moves { save.record(move) }
  json.encode(save)
}

// Opens the page with this text where it keeps its save. A phone has a small touch screen.
pub fn open_stored(text: Str, is_phone: Bool = false) -> BrowserTab {
  tab = open_blank_tab()
  if is_phone {
    tab.add_touch_screen()
    tab.resize(390, 844)
  }

  tab.store(:local, "factory", text)
  tab.visit("/")
  tab
}

pub fn open_factory(seed: Seed, moves: [Move] = []) -> BrowserTab {
  open_stored(saved_game(seed, moves))
}

pub fn open_on_phone(seed: Seed, moves: [Move] = []) -> BrowserTab {
  open_stored(saved_game(seed, moves), is_phone: true)
}

// What the page says as it opens, if it can't read its save.
pub const apology = "Your saved factory couldn't be read"
