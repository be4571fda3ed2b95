import test_tabs { becomes_true, css, wait }
import ../playing {
  dance_keys, dance_lotus, final_verdict, in_turn, is_lit, open_game, stars_earned, verdict,
}

with test_tabs

test "an exact press earns three stars" {
  tab = open_game()
  dance_lotus(tab)
  expect verdict(tab) == ["Closed · 100% traced", "Beautifully done."]
  expect stars_earned(tab) == 3
}

test "a press that's a quarter of a second late earns two stars" {
  tab = open_game()
  dance_lotus(tab, late: 250ms)
  expect verdict(tab) == ["Closed · 92% traced", "The next star is at 98%."]
  expect stars_earned(tab) == 2
}

test "a press that's 350 ms late earns one star, which is enough to lead on" {
  tab = open_game()
  dance_lotus(tab, late: 350ms)
  expect verdict(tab) == ["Closed · 88% traced", "The next star is at 90%."]
  expect stars_earned(tab) == 1 and tab.is_visible("Next: Water Lily")
}

test "a last, late press doesn't dismiss the picture, but a later one tries again" {
  tab = open_game()
  tab.click("Begin")
  wait(11500ms)
  tab.press("space")
  wait(2s)
  tab.click(css(".stage"))

  // The light is on the figure for the 1500 ticks before the ring, and a ninth of the other 2100.
  expect verdict(tab)
    == ["Closed · 48% traced", "You missed 1 ring. A star needs a press for every ring."]
  tab.click("Try again")
  expect verdict(tab).is_empty()
}

test "a reversal in the last moments leaves the figure open" {
  tab = open_game()
  tab.click("Begin")
  wait(6s)
  tab.press("space")

  // For its last 40 ticks the poi goes back by one step each, where it should go on by six.
  wait(5150ms)
  tab.press("space")
  wait(2s)
  expect verdict(tab)
    == ["Left open · 99% traced", "The arm came home, but the poi ended 28° from its start."]
  expect stars_earned(tab) == 0
}

test "standing by in the Dahlia tangles the cords, and earns nothing" {
  tab = open_game()
  tab.click(css("#piece-dahlia"))
  tab.click("Begin")
  expect becomes_true(30s, () => tab.is_visible("Try again"))
  expect verdict(tab) == ["Tangled · 5% traced", "You missed 1 ring. The cords met in beat 3."]
  expect tab.count(css(".is-won")) == 0

  // The picture keeps the cords that caught, and this is the outer poi's hand.
  expect is_lit(tab, -119.0, 231.0)
}

test "a late press tangles the Camellia on its usual cord" {
  tab = open_game("/?figure=camellia")
  dance_keys(tab, [(3200ms, "space")])
  wait(1s)
  expect verdict(tab) == ["Tangled · 7% traced", "The cords met in beat 4."]
}

test "F and Space, each at its own rings, earn a duet's three stars" {
  tab = open_game(in_turn)
  expect tab.texts(css("hgroup")) == ["Wildflower 4 reversals in 12 beats"]
  dance_keys(tab, [(2500ms, "f"), (3s, "space"), (5500ms, "f"), (6s, "space")])
  expect final_verdict(tab) == ["Closed · 100% traced", "Beautifully done."]
  expect stars_earned(tab) == 3
}

test "the verdict names the partner when it's left open" {
  tab = open_game(in_turn)
  dance_keys(tab, [(2500ms, "f"), (3s, "space"), (6s, "space")])
  expect final_verdict(tab) == [
    "Left open · 70% traced",
    "You missed 1 ring. The outer poi came home, but the partner ended 120° from its start.",
  ]
}

test "Space answers none of the partner's rings" {
  tab = open_game(in_turn)
  dance_keys(tab, [(2500ms, "space"), (3s, "space"), (5500ms, "space"), (6s, "space")])
  expect final_verdict(tab)[0].starts_with("Left open · ")
  expect verdict(tab)[1]
    == "You missed 2 rings. The partner came home, but the outer poi ended 120° from its start."
}

test "the verdict names both poi when both are left open" {
  // The partner has four beats too many of loops, and the outer poi turns back a beat early.
  tab = open_game("/?figure=single.LLLPPPPPPLLL.5.190.inward.5.6.PPLLLLLLPPPP")
  dance_keys(tab, [(3125ms, "f"), (3750ms, "space"), (6875ms, "space")])
  expect final_verdict(tab)[1]
    == "You missed 2 rings. The outer poi ended 60° from its start, and the partner 120°."
}
