import test_tabs { css, wait }
import ../playing { in_turn, open_game }

with test_tabs

test "the timeline shows the routine, and where a press fell at a slow tempo" {
  tab = open_game()
  expect tab.count(css(".beat.loops")) == 5 and tab.count(css(".beat.petals")) == 7
  expect tab.attribute(css(".ring"), "style") == "left: 41.67%;"
  tab.click("Slow")
  tab.click("Begin")
  wait(1250ms * 6)
  tab.press("space")
  expect tab.attribute(css(".press"), "style") == "left: 25%;"
  expect tab.texts(css(".remark")) == ["stray"]
}

test "each poi has its own row on the timeline" {
  tab = open_game(in_turn)
  expect tab.attribute(css(".hand-outer .ring:nth-child(13)"), "style") == "left: 25%;"
  expect tab.attribute(css(".hand-partner .ring:nth-child(13)"), "style") == "left: 16.67%;"
  expect tab.count(css(".hand-outer .beat.loops:nth-child(-n+3)")) == 3
  expect tab.count(css(".hand-partner .beat.loops:nth-child(-n+3)")) == 1
}
