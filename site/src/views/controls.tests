import test_tabs { css }
import ../playing { open_game }

with test_tabs

test "the tempo and the cord are named, and fit side by side on a phone" {
  tab = open_game()
  tab.resize(each(320, 390), 640)
  expect tab.texts(css(".choice")) == ["Tempo Slow Steady Swift", "Cord Short Usual Long"]
  expect tab.bounding_box("Slow").y == tab.bounding_box("Long").y
  expect not tab.overflows_horizontally(css("html"))
}
