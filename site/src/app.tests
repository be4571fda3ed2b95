import test_tabs { css, open_tab }

test "the Lotus has a golden loop whose tip is 80 below the chest" with test_tabs {
  tab = open_tab("/")
  tip = tab.color_at(css("canvas"), 400.0, 400.0 + 80.0 * 800.0 / 1040.0)
  expect tip.r > 240 and tip.r >= tip.g >= tip.b
}
