import test_tabs { css, wait }
import ./playing { dance_lotus, has_light_at, is_lit, open_game, stage_color, tick_shown, verdict }
import ./rules/repertoire { Piece }

with test_tabs

// The arm is 260 long and the Lotus's cord 180. Its middle loop comes to 80 below the chest, and it
// has a petal every seventh of a lap, of which one has its tip 440 out and 25.7° right of the top.
test "a press on the cue joins golden loops to pink petals" {
  tab = open_game()
  dance_lotus(tab)
  expect is_lit(tab, 0.0, 80.0) and is_lit(tab, 191.0, -396.0) and not is_lit(tab, 0.0, -440.0)

  // A trail's core burns out to white, so its color is read from the glow beside it.
  (by_loop, by_petal) = (stage_color(tab, 266.0, 366.0), stage_color(tab, 196.0, -407.0))
  expect by_loop.r > by_loop.g > by_loop.b
  expect by_petal.r > by_petal.b > by_petal.g
}

test "with no press, the picture has loops all the way round" {
  tab = open_game()
  tab.click("Begin")
  wait(13s)
  expect is_lit(tab, 0.0, -440.0) and not is_lit(tab, 191.0, -396.0)
}

test "beginning wipes the demonstration, and leaves the faint target" {
  tab = open_game()
  expect stage_color(tab, 0.0, 80.0).a > 200
  tab.press("space")
  wait(800ms)
  expect tab.texts(css(".count")) == ["2"]
  expect 30 < stage_color(tab, -191.0, -396.0).a < 100
}

test "a pause, or a look at another tab, holds the dance until it's counted in again" {
  set_time_limit(120s)
  tab = open_game()
  tab.click("Begin")
  wait(5s)
  if each(true, false) {
    tab.press("escape")
  } else {
    tab.hide()
    tab.show()
  }

  wait(3s)
  expect tab.is_visible("Paused")
  tab.click("Resume")
  wait(3250ms)
  tab.press("space")
  wait(7s)
  expect is_lit(tab, 191.0, -396.0)
}

test "after a stall, the dance carries on from about where it was" {
  tab = open_game()
  tab.click("Begin")
  wait(3s)
  tab.set_frame_rate(1)
  wait(1s)
  before = tick_shown(tab)
  wait(3s)

  // Each of the three frames counts as 120 ms, which is 48 ticks.
  expect tick_shown(tab) == before + 3 * 48
}

// At tick 600 the Lotus's arm is at 165° with its cord at 270°. At tick 750 the arm is at 180°, and
// the cord has gone back to 180°, where the target's has gone on to 0°.
test "the stage shows the player's own light and cord, before a stray press and after it" {
  tab = open_game()
  tab.resize(800, 1400)
  tab.click("Begin")
  wait(3750ms)
  tab.press("space")
  tab.press("escape")
  wait(200ms)
  expect tick_shown(tab) == 600 and has_light_at(tab, -112.7, 251.1)
  tab.click("Resume")
  wait(2625ms)
  tab.press("escape")
  wait(200ms)
  expect tick_shown(tab) == 750 and has_light_at(tab, 0.0, 440.0)
  expect not has_light_at(tab, 0.0, 80.0) and not has_light_at(tab, -112.7, 251.1)

  // The cord runs up from the light to the hand, which is at 260, and no further.
  expect stage_color(tab, 0.0, 290.0).r > 180 and stage_color(tab, 0.0, 230.0).r < 120
}

test "the picture's trail has no gap at a reversal, or between frames" {
  set_time_limit(120s)
  tab = open_game()
  tab.resize(800, 1400)
  dance_lotus(tab)

  // The haze would fill a short gap with color, but only the trail's core is this pale.
  for pose in Piece.lotus.figure().poses[1495..1550] {
    light = pose.lead.light()
    seen = stage_color(tab, light.x, light.y)
    expect min(seen.g, seen.b) > 160
  }
}

test "each way of pressing reverses once, and a held key doesn't repeat" {
  tab = open_game()
  tab.click(css(".stage"))
  tab.press("space")
  wait(3s)
  expect tab.count(css(".press")) == 0
  tab.click("Reverse")
  expect tab.count(css(".press")) == 1
  tab.press("enter")
  expect tab.count(css(".press")) == 2
  for key in ["space", "enter"] {
    tab.key_down(key)
    tab.key_repeat(key)
    tab.key_up(key)
  }

  expect tab.count(css(".press")) == 4
  tab.tap(css(".stage"))
  tab.tap("Reverse")
  expect tab.count(css(".press")) == 6
  tab.click("Start over")
  expect tab.count(css(".press")) == 0
}

test "with Shift held, Space reverses once, and doesn't press the button in focus too" {
  tab = open_game()
  tab.key_down("shift")
  tab.press("r")
  wait(3s)
  tab.press("space")
  expect tab.is_focused("Reverse") and tab.count(css(".press")) == 1
}

test "the timeline shows the routine, and where a press fell at a slow tempo" {
  tab = open_game()
  expect tab.count(css(".beat.loops")) == 5 and tab.count(css(".beat.petals")) == 7
  expect tab.attribute(css(".cue"), "style") == "left: 41.67%;"
  tab.click("Slow")
  tab.click("Begin")
  wait(1250ms * 6)
  tab.press("space")
  expect tab.attribute(css(".press"), "style") == "left: 25%;"
  expect tab.texts(css(".remark")) == ["stray"]
}

test "scrolling over the stage doesn't begin a dance" {
  tab = open_game()
  tab.finger_down(css(".stage"), 200.0, 300.0)
  tab.finger_move(css(".stage"), 200.0, 150.0)
  tab.finger_up()
  expect tab.is_visible("Begin")
}

test "the help lists the keys, and closing it begins nothing" {
  tab = open_game()
  tab.click("How to play")
  expect tab.texts(css("dialog dt")) == [
    "Reverse the poi",
    "Reverse its partner, in a duet",
    "Pause",
    "Start over",
    "Sound on or off",
  ]
  expect tab.texts(css("dialog p"))
    .any(text => text.starts_with("In a duet you reverse the partner"))
  tab.press_in("Close", "space")
  expect tab.count(css("dialog")) == 0 and tab.is_visible("Begin")
}

test "the demonstration holds still for someone who wants less motion" {
  tab = open_game()
  is_reduced = each(true, false)
  tab.set_reduced_motion(is_reduced)
  wait(2s)
  expect (stage_color(tab, 191.0, -396.0).a < 100) == is_reduced
}

test "on a phone, choosing a figure brings its name and the stage back into view" {
  tab = open_game()
  (width, height) = each((320, 640), (844, 390))
  tab.resize(width, height)
  tab.click(css("#piece-dahlia"))
  expect tab.bounding_box(css(".stage")).y >= 0.0 and tab.bounding_box(css("h2")).y > 50.0
  expect not tab.overflows_horizontally(css("html"))
}

test "the count-in shows both lights at their starts, and a ring then comes on the first corner" {
  tab = open_game()
  tab.resize(800, 1400)
  tab.click("Begin")
  wait(500ms)

  // The lead's arm is at 105° with its cord at 270°, and the partner's at 225° with its cord at
  // 180°.
  expect is_lit(tab, 71.0, 67.0) and is_lit(tab, -99.0, 224.0)

  // The corner mirrors the start, and its ring is 17 out from it. That waits until the light has
  // brushed past, at tick 710.
  expect not is_lit(tab, -88.0, 67.0)
  wait(4s)
  expect is_lit(tab, -88.0, 67.0) and not is_lit(tab, -81.0, 67.0)
}

test "no run of clicks and keys breaks the page" {
  set_time_limit(120s)
  open_game().run_random_steps(40)
}

test "the partner leaves a blue flower, with a petal at the top" {
  tab = open_game()
  tab.resize(800, 1400)
  wait(200ms)
  tip = stage_color(tab, 0.0, -265.0)
  expect tip.a > 200 and tip.b > tip.r
}
