import test_tabs { becomes_true, css, wait }
import ../playing { dance_lotus, open_game, stars_earned, verdict }

with test_tabs

test "an exact press earns three stars" {
  tab = open_game()
  dance_lotus(tab)
  expect verdict(tab) == ["Closed · 100% traced", "Beautifully done."]
  expect stars_earned(tab) == 3
}

test "a press that's a quarter of a second late earns two" {
  tab = open_game()
  dance_lotus(tab, late: 250ms)
  expect verdict(tab) == ["Closed · 92% traced", "The next star is at 98%."]
  expect stars_earned(tab) == 2
}

test "a last, late press doesn't dismiss the picture, but a later one tries again" {
  tab = open_game()
  tab.click("Begin")
  wait(11500ms)
  tab.press("space")
  wait(2s)
  tab.click(css(".stage"))

  // The light is on the figure for the 1500 ticks before the cue, and a ninth of the other 2100.
  expect verdict(tab)
    == ["Closed · 48% traced", "You missed 1 ring. A star needs a press for every ring."]
  tab.click("Try again")
  expect verdict(tab).is_empty()
}

test "a reversal in the last moments leaves the figure open" {
  tab = open_game()
  tab.click("Begin")
  wait(6s)
  tab.press("space")

  // For its last 40 ticks the poi goes back by one step each, where it should go on by six.
  wait(5150ms)
  tab.press("space")
  wait(2s)
  expect verdict(tab)
    == ["Left open · 99% traced", "The arm came home, but the poi ended 28° from its start."]
  expect stars_earned(tab) == 0
}

test "letting go of Space, held since the dance, doesn't dismiss the picture" {
  tab = open_game()
  tab.click("Begin")
  wait(11s)
  tab.key_down("space")
  wait(2s)
  tab.key_repeat("space")
  tab.key_up("space")
  expect tab.is_visible("Save picture")
}

test "a key that's held from a dance presses nothing after it, until it's pressed afresh" {
  set_time_limit(120s)
  (key, is_pausing) = (each("space", "enter"), each(true, false))

  // With one early press, the Dahlia tangles within a few beats.
  tab = open_game("/?figure=dahlia")
  tab.click("Begin")
  wait(2s)
  tab.key_down(key)
  if is_pausing { tab.press("escape") }
  next = if is_pausing { "Resume" } else { "Try again" }
  expect becomes_true(30s, () => tab.is_visible(next))
  tab.key_repeat(key)
  tab.key_up(key)
  expect tab.is_visible(next)
  tab.key_down(key)
  tab.key_repeat(key)
  tab.key_up(key)
  expect tab.is_visible("Reverse")
}
