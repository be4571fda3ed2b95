// What's drawn on the stage, read back from its pixels.
import test_tabs { BrowserTab, css, wait }
import ../playing {
  dance_keys, dance_lotus, has_light_at, in_turn, is_lit, open_game, stage_color, tick_shown,
}
import ../rules/repertoire { Piece }

with test_tabs

// The arm is 260 long and the Lotus's cord 180. Its middle loop comes to 80 below the chest, and it
// has a petal every seventh of a lap, of which one has its tip 440 out and 25.7° right of the top.
test "a press at the ring joins golden loops to pink petals" {
  tab = open_game()
  dance_lotus(tab)
  expect is_lit(tab, 0.0, 80.0) and is_lit(tab, 191.0, -396.0) and not is_lit(tab, 0.0, -440.0)

  // A trail's core burns out to white, so its color is read from the glow beside it.
  (by_loop, by_petal) = (stage_color(tab, 266.0, 366.0), stage_color(tab, 196.0, -407.0))
  expect by_loop.r > by_loop.g > by_loop.b
  expect by_petal.r > by_petal.b > by_petal.g
}

test "with no press, the picture has loops all the way round" {
  tab = open_game()
  tab.click("Begin")
  wait(13s)
  expect is_lit(tab, 0.0, -440.0) and not is_lit(tab, 191.0, -396.0)
}

test "the partner leaves a blue flower, with a petal at the top" {
  tab = open_game()
  tab.resize(800, 1400)
  wait(200ms)
  tip = stage_color(tab, 0.0, -265.0)
  expect tip.a > 200 and tip.b > tip.r
}

test "beginning wipes the demonstration, and leaves the faint target" {
  tab = open_game()
  expect stage_color(tab, 0.0, 80.0).a > 200
  tab.press("space")
  wait(800ms)
  expect tab.texts(css(".count")) == ["2"]
  expect 30 < stage_color(tab, -191.0, -396.0).a < 100
}

test "the count-in shows both lights at their starts, and a ring then comes on the first corner" {
  tab = open_game()
  tab.resize(800, 1400)
  tab.click("Begin")
  wait(500ms)

  // The outer poi's arm is at 105° with its cord at 270°, and the partner's at 225° with its cord
  // at 180°.
  expect is_lit(tab, 71.0, 67.0) and is_lit(tab, -99.0, 224.0)

  // The corner mirrors the start, and its ring is 17 out from it. That waits until the light has
  // brushed past, at tick 710.
  expect not is_lit(tab, -88.0, 67.0)
  wait(4s)
  expect is_lit(tab, -88.0, 67.0) and not is_lit(tab, -81.0, 67.0)
}

// At tick 600 the Lotus's arm is at 165° with its cord at 270°. At tick 750 the arm is at 180°, and
// the cord has gone back to 180°, where the target's has gone on to 0°.
test "the stage shows the player's own light and cord, before a stray press and after it" {
  tab = open_game()
  tab.resize(800, 1400)
  tab.click("Begin")
  wait(3750ms)
  tab.press("space")
  tab.press("escape")
  wait(200ms)
  expect tick_shown(tab) == 600 and has_light_at(tab, -112.7, 251.1)
  tab.click("Resume")
  wait(2625ms)
  tab.press("escape")
  wait(200ms)
  expect tick_shown(tab) == 750 and has_light_at(tab, 0.0, 440.0)
  expect not has_light_at(tab, 0.0, 80.0) and not has_light_at(tab, -112.7, 251.1)

  // The cord runs up from the light to the hand, which is at 260, and no further.
  expect stage_color(tab, 0.0, 290.0).r > 180 and stage_color(tab, 0.0, 230.0).r < 120
}

test "the picture's trail has no gap at a reversal, or between frames" {
  set_time_limit(120s)
  tab = open_game()
  tab.resize(800, 1400)
  dance_lotus(tab)

  // The haze would fill a short gap with color, but only the trail's core is this pale.
  for pose in Piece.lotus.figure().poses[1495..1550] {
    light = pose.outer.light()
    seen = stage_color(tab, light.x, light.y)
    expect min(seen.g, seen.b) > 160
  }
}

fn is_white(tab: BrowserTab, x: F64, y: F64) -> Bool {
  seen = stage_color(tab, x, y)
  min(min(seen.r, seen.g), seen.b) > 200 and seen.a > 240
}

// The partner first turns at (140, -125), and the outer poi at (-260, -190).
test "each poi has a faint figure, and the partner's ring is a diamond where the other's is round" {
  tab = open_game(in_turn)
  tab.resize(800, 1400)
  tab.click("Begin")
  wait(500ms)
  expect 30 < stage_color(tab, -150.0, 207.5).a < 100
    and 30 < stage_color(tab, -98.2, -277.3).a < 100
  expect is_white(tab, 161.0, -125.0) and is_white(tab, 150.5, -135.5)
  expect not is_white(tab, 155.0, -140.0) and not is_white(tab, 155.0, -125.0)
  expect is_white(tab, -277.0, -190.0) and is_white(tab, -272.0, -202.0)
}

test "a diamond stands out from the brightest part of a duet" {
  tab = open_game("/?figure=jasmine")
  tab.resize(800, 1400)
  wait(300ms)

  // This is the demonstration's next ring for the partner, near the chest.
  corner = Piece.jasmine.figure().poses[5400].partner.light()
  expect is_white(tab, corner.x + 21.0, corner.y)
  for (across, down) in [(26.0, 0.0), (-26.0, 0.0), (0.0, 26.0), (0.0, -26.0)] {
    seen = stage_color(tab, corner.x + across, corner.y + down)
    expect max(max(seen.r, seen.g), seen.b) < 140
  }
}

test "the picture has the partner as it was danced, and marks the end that it left open" {
  set_time_limit(120s)
  is_closed = each(true, false)
  tab = open_game(in_turn)
  tab.resize(800, 1400)
  last_key = if is_closed { "f" } else { "x" }
  dance_keys(tab, [(2500ms, "f"), (3s, "space"), (5500ms, last_key), (6s, "space")])
  wait(3s)

  // The target passes here at tick 2550, after the partner's second ring.
  expect is_lit(tab, -243.5, -98.7) == is_closed

  // The partner starts here, and a mark's glow is red.
  by_start = stage_color(tab, -38.3, -75.0)
  expect (by_start.r > by_start.b) == not is_closed
}
