import test_tabs { BrowserTab, becomes_true, css, wait }
import ../playing { dance_keys, faster_partner, open_game }

with test_tabs

// This allows for the rounding of a scroll to whole pixels.
fn is_in_view(tab: BrowserTab, window_height: Int) -> Bool {
  box = tab.bounding_box(css(".stage"))
  box.y > -1.0 and box.y + box.height < F64(window_height) + 1.0
}

test "on a small phone, beginning a dance doesn't scroll the stage away" {
  tab = open_game()
  tab.resize(375, 553)
  tab.click(css(".stage"))
  wait(200ms)
  expect tab.is_focused("Reverse") and is_in_view(tab, 553)
}

test "in any window, the whole stage is in view whenever there's something new on it" {
  set_time_limit(120s)
  (width, height) = each((320, 480), (390, 800), (667, 375), (844, 390), (600, 600), (768, 1024))
  tab = open_game()
  tab.resize(width, height)

  // With no press, the Dahlia tangles in its third beat.
  tab.visit("/?figure=dahlia")
  tab.set_frame_rate(9)
  wait(200ms)
  expect is_in_view(tab, height)
  for control in ["Begin", "Pause", "Resume", "Start over"] {
    tab.focus(css("#piece-dahlia"))
    tab.click(control)
    wait(200ms)
    expect (control, is_in_view(tab, height)) == (control, true)
  }

  expect becomes_true(10s, () => tab.is_visible("Try again"))
  expect is_in_view(tab, height)
  tab.focus(css("#piece-dahlia"))
  tab.press("r")
  wait(200ms)
  expect is_in_view(tab, height)
}

test "on a phone, choosing a figure brings its name and the stage back into view" {
  tab = open_game()
  (width, height) = each((320, 640), (844, 390))
  tab.resize(width, height)
  tab.click(css("#piece-dahlia"))
  expect tab.bounding_box(css(".stage")).y >= 0.0 and tab.bounding_box(css("h2")).y > 50.0
  expect not tab.overflows_horizontally(css("html"))
}

test "scrolling over the stage doesn't begin a dance" {
  tab = open_game()
  tab.finger_down(css(".stage"), 200.0, 300.0)
  tab.finger_move(css(".stage"), 200.0, 150.0)
  tab.finger_up()
  expect tab.is_visible("Begin")
}

test "50 ms late is exact for the outer poi, and late for a faster partner" {
  // A beat is 750 ms, and the first rings are on beats 3 and 6.
  tab = open_game("{faster_partner}.PPPPPPLLPPPP")
  dance_keys(tab, [(4550ms, "space"), (6800ms, "f")])
  expect tab.texts(css(".remark.hand-outer")) == ["exact"]
  expect tab.texts(css(".remark.hand-partner")) == ["late"]

  // Each word is over its own half of the stage.
  (left, right) =
    (tab.bounding_box(css(".remark.hand-partner")), tab.bounding_box(css(".remark.hand-outer")))
  expect left.x + left.width == 195.0 and right.x == 195.0
}
