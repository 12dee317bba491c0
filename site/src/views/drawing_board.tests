import test_tabs { css }
import ../helpers/opening { open_factory }

with test_tabs

test "choosing a part changes the chair's cost and worth, and lasts through a reload" {
  tab = open_factory(1)
  expect tab.texts(css(".sketch dd")) == ["$26", "$81", "$89", "$68"]
  tab.click("Leather, $24")
  tab.reload()
  expect tab.texts(css(".sketch dd")) == ["$38", "$102", "$89", "$73"]
  expect tab.texts(css(".board [aria-pressed=true] b")) == ["Pine", "Bolts", "Leather"]
  expect tab.is_disabled("Hairpin, in 1957")
}
