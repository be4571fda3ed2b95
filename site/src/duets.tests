import test_tabs { BrowserTab, css, wait }
import ./playing {
  dance_keys, final_verdict, is_lit, open_game, stage_color, stars_earned, verdict,
}
import ./rules/repertoire { Piece }

with test_tabs

const in_turn = "/?figure=single.LLLPPPPPPLLL.4.190.inward.5.7.PPLLLLLLPPPP"
const together = "/?figure=threefold.LLLLLPPP.4.190.outward.3.8.PPPPPLLL"
const faster_partner = "/?figure=single.LLLPPPPPPLLL.4.190.inward.7.5"

// Counts the partner's presses on the timeline, and then the outer poi's.
fn presses_shown(tab: BrowserTab) -> (Int, Int) {
  (tab.count(css(".hand-partner .press")), tab.count(css(".hand-lead .press")))
}

test "F and Space, each at its own rings, earn a duet's three stars" {
  tab = open_game(in_turn)
  expect tab.texts(css("hgroup")) == ["Wildflower 4 reversals in 12 beats"]
  dance_keys(tab, [(2500ms, "f"), (3s, "space"), (5500ms, "f"), (6s, "space")])
  expect final_verdict(tab) == ["Closed · 100% traced", "Beautifully done."]
  expect stars_earned(tab) == 3
}

test "the verdict names the partner when it's left open" {
  tab = open_game(in_turn)
  dance_keys(tab, [(2500ms, "f"), (3s, "space"), (6s, "space")])
  expect final_verdict(tab) == [
    "Left open · 70% traced",
    "You missed 1 ring. The outer poi came home, but the partner ended 120° from its start.",
  ]
}

test "Space answers none of the partner's rings" {
  tab = open_game(in_turn)
  dance_keys(tab, [(2500ms, "space"), (3s, "space"), (5500ms, "space"), (6s, "space")])
  expect final_verdict(tab)[0].starts_with("Left open · ")
  expect verdict(tab)[1]
    == "You missed 2 rings. The partner came home, but the outer poi ended 120° from its start."
}

test "the verdict names both poi when both are left open" {
  // The partner has four beats too many of loops, and the outer poi turns back a beat early.
  tab = open_game("/?figure=single.LLLPPPPPPLLL.5.190.inward.5.6.PPLLLLLLPPPP")
  dance_keys(tab, [(3125ms, "f"), (3750ms, "space"), (6875ms, "space")])
  expect final_verdict(tab)[1]
    == "You missed 2 rings. The outer poi ended 60° from its start, and the partner 120°."
}

fn touch_both(tab: BrowserTab, left: Str, right: Str) {
  tab.finger_down(left, 20.0, 20.0, finger: 1)
  tab.finger_down(right, tab.bounding_box(right).width - 20.0, 20.0, finger: 2)
  tab.finger_up(finger: 1)
  tab.finger_up(finger: 2)
}

test "two fingers or two keys at once both count" {
  set_time_limit(120s)
  way = each("stage", "buttons", "f first", "space first")
  tab = open_game(together)
  tab.click("Begin")
  for gap in [4s, 1500ms, 2500ms, 1500ms, 2500ms] {
    wait(gap)
    match way {
      "stage" => touch_both(tab, css(".stage"), css(".stage"))
      "buttons" => touch_both(tab, "Reverse partner", "Reverse outer")
      else => {
        keys = if way == "f first" { ["f", "space"] } else { ["space", "f"] }
        for key in keys { tab.key_down(key) }
        for key in keys { tab.key_up(key) }
      }
    }
  }

  expect final_verdict(tab)[0] == "Closed · 100% traced" and presses_shown(tab) == (5, 5)
}

fn tap_stage(tab: BrowserTab, x: F64) {
  tab.finger_down(css(".stage"), x, 100.0)
  tab.finger_up()
}

test "each half of the stage, each button and each key reverses its own poi, once" {
  tab = open_game(in_turn)
  expect tab.texts(css(".half")) == ["Partner F", "Outer Space"]
  tab.click("Begin")
  tab.press("f")
  wait(1600ms)
  tap_stage(tab, 192.0)
  expect presses_shown(tab) == (1, 0)
  tap_stage(tab, 198.0)
  expect presses_shown(tab) == (1, 1)
  tab.click("Reverse outer")
  tab.click("Reverse partner")
  expect presses_shown(tab) == (2, 2) and tab.is_focused("Reverse partner")

  // Space is the outer poi's, even with the partner's button in focus.
  tab.press("space")
  expect presses_shown(tab) == (2, 3)
  tab.press("enter")
  tab.key_down("f")
  tab.key_repeat("f")
  tab.key_up("f")
  expect presses_shown(tab) == (4, 3)
  tab.press("escape")
  tab.press("f")
  expect tab.is_visible("Paused") and presses_shown(tab) == (4, 3)
}

test "each poi has its own row on the timeline" {
  tab = open_game(in_turn)
  expect tab.attribute(css(".hand-lead .cue:nth-child(13)"), "style") == "left: 25%;"
  expect tab.attribute(css(".hand-partner .cue:nth-child(13)"), "style") == "left: 16.67%;"
  expect tab.count(css(".hand-lead .beat.loops:nth-child(-n+3)")) == 3
  expect tab.count(css(".hand-partner .beat.loops:nth-child(-n+3)")) == 1
}

test "50 ms late is exact for the outer poi, and late for a faster partner" {
  // A beat is 750 ms, and the first rings are on beats 3 and 6.
  tab = open_game("{faster_partner}.PPPPPPLLPPPP")
  dance_keys(tab, [(4550ms, "space"), (6800ms, "f")])
  expect tab.texts(css(".remark.hand-lead")) == ["exact"]
  expect tab.texts(css(".remark.hand-partner")) == ["late"]

  // Each word is over its own half of the stage.
  (left, right) =
    (tab.bounding_box(css(".remark.hand-partner")), tab.bounding_box(css(".remark.hand-lead")))
  expect left.x + left.width == 195.0 and right.x == 195.0
}

test "with an eighth part that's all petals it's a solo, where F does nothing" {
  tab = open_game("{faster_partner}.PPPPPPPPPPPP")
  tab.click("Copy link")
  expect (tab.copied() else "").ends_with(faster_partner)
  expect tab.count(css(".timeline")) == 1 and tab.count(css(".half")) == 0

  // A beat is 500 ms.
  dance_keys(tab, [(3s, "f")])
  expect presses_shown(tab) == (0, 0)
  tap_stage(tab, 20.0)
  expect presses_shown(tab) == (0, 1) and tab.texts(css(".remark")) == ["exact"]
}

// The partner first turns at (140, -125), and the outer poi at (-260, -190).
test "each poi has a faint figure, and the partner's ring is a diamond where the other's is round" {
  tab = open_game(in_turn)
  tab.resize(800, 1400)
  tab.click("Begin")
  wait(500ms)
  expect 30 < stage_color(tab, -150.0, 207.5).a < 100
    and 30 < stage_color(tab, -98.2, -277.3).a < 100
  expect is_white(tab, 161.0, -125.0) and is_white(tab, 150.5, -135.5)
  expect not is_white(tab, 155.0, -140.0) and not is_white(tab, 155.0, -125.0)
  expect is_white(tab, -277.0, -190.0) and is_white(tab, -272.0, -202.0)
}

fn is_white(tab: BrowserTab, x: F64, y: F64) -> Bool {
  seen = stage_color(tab, x, y)
  min(min(seen.r, seen.g), seen.b) > 200 and seen.a > 240
}

test "a diamond stands out from the brightest part of a duet" {
  tab = open_game("/?figure=jasmine")
  tab.resize(800, 1400)
  wait(300ms)

  // This is the demonstration's next cue for the partner, near the chest.
  corner = Piece.jasmine.figure().poses[5400].partner.light()
  expect is_white(tab, corner.x + 21.0, corner.y)
  for (across, down) in [(26.0, 0.0), (-26.0, 0.0), (0.0, 26.0), (0.0, -26.0)] {
    seen = stage_color(tab, corner.x + across, corner.y + down)
    expect max(max(seen.r, seen.g), seen.b) < 140
  }
}

test "the picture has the partner as it was danced, and marks the end that it left open" {
  set_time_limit(120s)
  is_closed = each(true, false)
  tab = open_game(in_turn)
  tab.resize(800, 1400)
  last_key = if is_closed { "f" } else { "x" }
  dance_keys(tab, [(2500ms, "f"), (3s, "space"), (5500ms, last_key), (6s, "space")])
  wait(3s)

  // The target passes here at tick 2550, after the partner's second cue.
  expect is_lit(tab, -243.5, -98.7) == is_closed

  // The partner starts here, and a mark's glow is red.
  by_start = stage_color(tab, -38.3, -75.0)
  expect (by_start.r > by_start.b) == not is_closed
}
