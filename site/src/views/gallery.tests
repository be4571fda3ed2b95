import test_tabs { becomes_true, css, wait }
import ../playing { color_in, dance_lotus, is_lit, open_game, stage_color, verdict }

with test_tabs

test "a starred take lights its tile, and outlasts a worse one and a reload" {
  set_time_limit(120s)
  tab = open_game()
  tile = css("#piece-lotus canvas")
  middle = tab.bounding_box(tile).width / 2.0
  expect tab.color_at(tile, middle, middle).a == 0
  dance_lotus(tab)
  expect tab.color_at(tile, middle, middle).a > 50
  dance_lotus(tab, late: 250ms)
  expect tab.stored(:local, "album") == `{"presses_by_piece":{"lotus":[1500]}}`
  tab.reload()
  expect tab.count(css("#piece-lotus .is-won")) == 3 and tab.count(css(".is-won")) == 3
}

test "a starred take leads on to the next figure" {
  tab = open_game()
  dance_lotus(tab)
  tab.click("Next: Water Lily")
  expect tab.texts(css("hgroup")) == ["Water Lily 2 reversals in 12 beats"]
  expect tab.is_focused("Begin")
}

test "choosing a figure in the middle of a dance abandons it, and its trail" {
  tab = open_game()
  tab.click("Begin")
  wait(9500ms)
  expect stage_color(tab, 0.0, -440.0).a > 50
  tab.click(css("#piece-lotus"))
  wait(200ms)
  expect tab.is_focused("Begin") and stage_color(tab, 0.0, -440.0).a == 0
}

test "standing by in the Dahlia tangles the cords, and earns nothing" {
  tab = open_game()
  tab.click(css("#piece-dahlia"))
  tab.click("Begin")
  expect becomes_true(30s, () => tab.is_visible("Try again"))
  expect verdict(tab) == ["Tangled · 5% traced", "You missed 1 ring. The cords met in beat 3."]
  expect tab.count(css(".is-won")) == 0

  // The picture keeps the cords that caught, and this is the lead's hand.
  expect is_lit(tab, -119.0, 231.0)
}

test "a tile draws the take that was saved, even by another tab" {
  tab = open_game()
  tab.store(:local, "album", `{"presses_by_piece":{"lotus":[]}}`)
  wait(200ms)

  // With no press there's a loop across the top, where the target has nothing.
  expect color_in(tab, css("#piece-lotus canvas"), 0.0, -440.0).a > 200
}

test "takes that were saved before figures allowed for slips keep their stars" {
  tab = open_game()
  rose = "[905,1440,2330,2880,3780,4325,5220,5760,6660]"
  tab.store(:local, "album", `{"presses_by_piece":{"lotus":[1600],"rose":` + rose + "}}")
  tab.reload()
  expect tab.count(css("#piece-lotus .is-won")) == 2 and tab.count(css("#piece-rose .is-won")) == 3
}
