import test_tabs { BrowserTab, css }
import ./helpers/controls { tab_for, text_of }
import ./helpers/moves { days, launch, samples }
import ./helpers/opening { open_factory }
import ./navigation { Room }

with test_tabs

fn tab_into(tab: BrowserTab, chart: Str) {
  for _ in 0..60 {
    if tab.count(css("{chart}:focus-within")) == 1 { break }
    tab.press("tab")
  }

  expect tab.count(css("{chart}:focus-within")) == 1
  tab.press("home")
}

// There are tests, sales and returns, so every chart has something to show.
fn open_room(room: Room) -> BrowserTab {
  tab = open_factory(2, samples(2) + days(40) + launch(:schools, 60, 2) + days(400))
  tab.click(tab_for(room))
  tab
}

test "in each room, the keyboard gets the same readings from the survival chart as the mouse" {
  set_time_limit(2m)
  tab = open_room(each(Room.lab, Room.sales, Room.returns))
  chart = css(".survival")
  var pointed = List<Text>()
  for tenth in 1..=9 {
    tab.point_at(chart, tab.bounding_box(chart).width * F64(tenth) / 10.0, 40.0)
    pointed.push(text_of(tab, ".reading, .parts-reading"))
  }

  tab.hover(css("h1"))
  tab_into(tab, "figure")
  for reading in pointed {
    tab.press("PageUp")
    expect text_of(tab, ".reading, .parts-reading") == reading
  }
}

test "the keyboard can bring up all that hovering over each bar does" {
  set_time_limit(2m)
  tab = open_room(:books)
  chart = each(".trade", ".balances")
  tab_into(tab, chart)
  for quarter in 1..=5 {
    expect tab.has_text(css(chart), tab.name_of(css("{chart} g:nth-of-type({quarter})")))
    tab.press("right")
  }
}
