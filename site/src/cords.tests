// Choosing a cord. What's saved with a take is in views/gallery.tests.
import test_tabs { BrowserTab, css, wait }
import ./playing {
  chosen_cord, dance_keys, has_light_at, is_lit, open_game, stage_color, stars_earned, tick_shown,
  verdict,
}
import ./rules/circle { point_at }
import ./rules/composing
import ./rules/notation
import ./rules/repertoire { Piece }
import ./rules/routine { Routine }

with test_tabs

const composed = "threefold.LLLLLPPP.4.190.outward.3.8.PPPPPLLL"
const refusal = "This figure could tangle on a long cord, so it keeps its usual one."

// Begins a dance, and looks in its count-in for the outer light, this far from its hand.
fn starts_on(tab: BrowserTab, plan: Routine, length: Int) -> Bool {
  tab.resize(800, 1400)
  tab.press("r")
  wait(300ms)
  start = plan.opening().outer
  light = start.hand() + point_at(start.step, length)
  has_light_at(tab, light.x, light.y)
}

test "the Lotus's ring and picture move with its cord, and Space at 6 s earns three stars on each" {
  set_time_limit(120s)
  (cord, ring_x, loop_y) =
    each(("Short", -131.0, 140.0), ("Usual", -71.0, 80.0), ("Long", -51.0, 60.0))
  tab = open_game()
  tab.click(cord)
  tab.resize(800, 1400)
  tab.click("Begin")
  wait(500ms)

  // The middle loop is only the faint figure so far, and later it's in the picture.
  expect stage_color(tab, 0.0, loop_y).r > stage_color(tab, 0.0, loop_y + 10.0).r + 40
  wait(4s)
  expect is_lit(tab, ring_x - 17.0, 67.0)
  tab.resize(390, 800)
  wait(1500ms)
  tab.press("space")
  wait(7s)
  expect verdict(tab)[0] == "Closed · 100% traced" and stars_earned(tab) == 3
  for y in [140.0, 80.0, 60.0] { expect is_lit(tab, 0.0, y) == (y == loop_y) }
}

test "choosing the cord that's on changes nothing" {
  tab = open_game()
  tab.click("Begin")
  wait(4s)
  tab.click("Usual")
  wait(2s)
  expect tick_shown(tab) == 1500
  tab.press("space")
  wait(7s)
  tab.click("Usual")
  expect verdict(tab)[0] == "Closed · 100% traced"
}

test "choosing another cord abandons a dance, and the demonstration shows that cord" {
  tab = open_game()
  tab.click("Begin")
  wait(4s)
  tab.click("Usual")
  wait(1s)
  expect tick_shown(tab) == 1100
  tab.click("Short")
  wait(200ms)
  expect verdict(tab).is_empty() and tab.is_focused("Begin") and chosen_cord(tab) == ["Short"]

  // This is the bottom of the last loop, on a cord of 120 and of 180.
  expect stage_color(tab, 0.0, 140.0).r > 200 and stage_color(tab, 0.0, 80.0).r < 200
}

test "the Orchid is danced on a long cord, with the partner's as it was, and so is the next duet" {
  set_time_limit(120s)
  tab = open_game("/?figure=orchid")
  tab.click("Long")
  dance_keys(tab, [(3s, "space"), (4500ms, "f"), (6s, "f")])
  wait(3s)
  expect verdict(tab)[0] == "Closed · 100% traced"

  // The arms are 260 and 140 long, and each poi has a petal at the top.
  expect is_lit(tab, 0.0, -460.0) and not is_lit(tab, 0.0, -450.0) and is_lit(tab, 0.0, -265.0)
  tab.click("Next: Magnolia")
  expect chosen_cord(tab) == ["Long"] and starts_on(tab, Piece.magnolia.plan(), 200)
}

test "the choice stays for a tile and for Back, but not for a reload" {
  set_time_limit(120s)
  tab = open_game("/?figure={composed}")
  tab.click("Short")
  tab.click(css("#piece-frost"))
  expect chosen_cord(tab) == ["Short"] and starts_on(tab, Piece.frost.plan(), 120)
  tab.back()
  expect tab.address() == "/?figure={composed}"
  expect chosen_cord(tab) == ["Short"] and starts_on(tab, notation.must_parse(composed), 120)
  tab.reload()
  expect chosen_cord(tab) == ["Usual"] and starts_on(tab, notation.must_parse(composed), 190)
}

test "a link and the composer know nothing of the choice, and Perform it sets it to Usual" {
  set_time_limit(120s)
  tab = open_game("/?figure={composed}")
  tab.click("Short")
  tab.click("Copy link")
  expect tab.address() == "/?figure={composed}"
  expect (tab.copied() else "").ends_with("/?figure={composed}")
  tab.press_in("Compose", "enter")
  expect tab.value("Cord length") == "190"
  tab.press_in("Perform it", "enter")
  expect tab.address() == "/?figure=threefold.LLLLLLPP.5.190.outward.3.5"
  expect chosen_cord(tab) == ["Usual"] and starts_on(tab, composing.first_draft(), 190)

  // Choosing a cord added no step to the history.
  tab.back()
  expect tab.address() == "/?figure={composed}"
}

test "a figure that could tangle on a long cord says so and keeps its own, and the next has Long" {
  set_time_limit(120s)
  tab = open_game("/?figure=dragonfly")
  expect not tab.is_visible(refusal)
  tab.click("Long")
  expect tab.is_visible(refusal) and chosen_cord(tab) == ["Long"]
  expect starts_on(tab, Piece.dragonfly.plan(), 170)
  tab.click(css("#piece-lantern"))
  expect not tab.is_visible(refusal) and starts_on(tab, Piece.lantern.plan(), 200)
  tab.click(css("#piece-columbine"))
  expect tab.is_visible(refusal) and starts_on(tab, Piece.columbine.plan(), 180)

  // Its own cord is the long one.
  tab.click(css("#piece-star"))
  expect not tab.is_visible(refusal)
}
