import test_tabs { css }
import ../playing { open_game }

with test_tabs

test "the help lists the keys, and closing it begins nothing" {
  tab = open_game()
  tab.click("How to play")
  expect tab.texts(css("dialog dt")) == [
    "Reverse the poi",
    "Reverse its partner, in a duet",
    "Pause",
    "Start over",
    "Sound on or off",
  ]
  tab.press_in("Close", "space")
  expect tab.count(css("dialog")) == 0 and tab.is_visible("Begin")
}

test "the help explains duets and the choice of cord" {
  tab = open_game()
  tab.click("How to play")
  for opening in ["In a duet you reverse the partner", "A short or long cord makes"] {
    expect tab.texts(css("dialog p")).any(text => text.starts_with(opening))
  }
}
