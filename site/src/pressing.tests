// Each way of reversing a poi: by key, by button and on the stage.
import test_tabs { BrowserTab, becomes_true, css, wait }
import ./playing { dance_keys, faster_partner, final_verdict, in_turn, open_game, together }

with test_tabs

test "each way of pressing reverses once, and a held key doesn't repeat" {
  tab = open_game()
  tab.click(css(".stage"))
  tab.press("space")
  wait(3s)
  expect tab.count(css(".press")) == 0
  tab.click("Reverse")
  expect tab.count(css(".press")) == 1
  tab.press("enter")
  expect tab.count(css(".press")) == 2
  for key in ["space", "enter"] {
    tab.key_down(key)
    tab.key_repeat(key)
    tab.key_up(key)
  }

  expect tab.count(css(".press")) == 4
  tab.tap(css(".stage"))
  tab.tap("Reverse")
  expect tab.count(css(".press")) == 6
  tab.click("Start over")
  expect tab.count(css(".press")) == 0
}

test "with Shift held, Space reverses once, and doesn't press the button in focus too" {
  tab = open_game()
  tab.key_down("shift")
  tab.press("r")
  wait(3s)
  tab.press("space")
  expect tab.is_focused("Reverse") and tab.count(css(".press")) == 1
}

// Counts the partner's presses on the timeline, and then the outer poi's.
fn presses_shown(tab: BrowserTab) -> (Int, Int) {
  (tab.count(css(".hand-partner .press")), tab.count(css(".hand-outer .press")))
}

fn tap_stage(tab: BrowserTab, x: F64) {
  tab.finger_down(css(".stage"), x, 100.0)
  tab.finger_up()
}

test "each half of the stage, each button and each key reverses its own poi, once" {
  tab = open_game(in_turn)
  expect tab.texts(css(".half")) == ["Partner F", "Outer Space"]
  tab.click("Begin")
  tab.press("f")
  wait(1600ms)
  tap_stage(tab, 192.0)
  expect presses_shown(tab) == (1, 0)
  tap_stage(tab, 198.0)
  expect presses_shown(tab) == (1, 1)
  tab.click("Reverse outer")
  tab.click("Reverse partner")
  expect presses_shown(tab) == (2, 2) and tab.is_focused("Reverse partner")

  // Space is the outer poi's, even with the partner's button in focus.
  tab.press("space")
  expect presses_shown(tab) == (2, 3)
  tab.press("enter")
  tab.key_down("f")
  tab.key_repeat("f")
  tab.key_up("f")
  expect presses_shown(tab) == (4, 3)
  tab.press("escape")
  tab.press("f")
  expect tab.is_visible("Paused") and presses_shown(tab) == (4, 3)
}

fn touch_both(tab: BrowserTab, left: Str, right: Str) {
  tab.finger_down(left, 20.0, 20.0, finger: 1)
  tab.finger_down(right, tab.bounding_box(right).width - 20.0, 20.0, finger: 2)
  tab.finger_up(finger: 1)
  tab.finger_up(finger: 2)
}

test "two fingers or two keys at once both count" {
  set_time_limit(120s)
  way = each("stage", "buttons", "f first", "space first")
  tab = open_game(together)
  tab.click("Begin")
  for gap in [4s, 1500ms, 2500ms, 1500ms, 2500ms] {
    wait(gap)
    match way {
      "stage" => touch_both(tab, css(".stage"), css(".stage"))
      "buttons" => touch_both(tab, "Reverse partner", "Reverse outer")
      else => {
        keys = if way == "f first" { ["f", "space"] } else { ["space", "f"] }
        for key in keys { tab.key_down(key) }
        for key in keys { tab.key_up(key) }
      }
    }
  }

  expect final_verdict(tab)[0] == "Closed · 100% traced" and presses_shown(tab) == (5, 5)
}

test "with an eighth part that's all petals it's a solo, where F does nothing" {
  tab = open_game("{faster_partner}.PPPPPPPPPPPP")
  tab.click("Copy link")
  expect (tab.copied() else "").ends_with(faster_partner)
  expect tab.count(css(".timeline")) == 1 and tab.count(css(".half")) == 0

  // A beat is 500 ms.
  dance_keys(tab, [(3s, "f")])
  expect presses_shown(tab) == (0, 0)
  tap_stage(tab, 20.0)
  expect presses_shown(tab) == (0, 1) and tab.texts(css(".remark")) == ["exact"]
}

test "letting go of Space, held since the dance, doesn't dismiss the picture" {
  tab = open_game()
  tab.click("Begin")
  wait(11s)
  tab.key_down("space")
  wait(2s)
  tab.key_repeat("space")
  tab.key_up("space")
  expect tab.is_visible("Save picture")
}

test "a key that's held from a dance presses nothing after it, until it's pressed afresh" {
  set_time_limit(120s)
  (key, is_pausing) = (each("space", "enter"), each(true, false))

  // With one early press, the Dahlia tangles within a few beats.
  tab = open_game("/?figure=dahlia")
  tab.click("Begin")
  wait(2s)
  tab.key_down(key)
  if is_pausing { tab.press("escape") }
  next = if is_pausing { "Resume" } else { "Try again" }
  expect becomes_true(30s, () => tab.is_visible(next))
  tab.key_repeat(key)
  tab.key_up(key)
  expect tab.is_visible(next)
  tab.key_down(key)
  tab.key_repeat(key)
  tab.key_up(key)
  expect tab.is_visible("Reverse")
}
