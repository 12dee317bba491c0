// Reading the page, and finding and working its controls.
import test_tabs { BrowserTab, css }
import ../navigation { Room }
import ../rules/warranty { Years }

// The texts of all the elements that match, on one line.
pub fn text_of(tab: BrowserTab, selector: Str) -> Text { tab.texts(css(selector)).join(" | ") }

// The tab that leads to a room, with or without its badge.
pub fn tab_for(room: Room) -> Text { css("[role=tab]", showing: room.label) }

// The button on a rig that has this word on it. Rigs are numbered from 1, as on the page.
pub fn rig_button(number: Int, word: Str) -> Text {
  css(".rigs li:nth-child({number}) button", showing: word)
}

// Moves the keyboard to so many sittings on the chart that's inside this element.
pub fn read_chart_at(tab: BrowserTab, selector: Str, sittings: Int) {
  tab.type(css("{selector} .chart-keys input"), "{sittings / 100}")
}

pub fn offer_to_cafes(tab: BrowserTab, years: Years) {
  tab.click("Sales")
  tab.click("Cafés")
  tab.type("Price", "80")
  tab.type("Warranty", "{years}")
}
