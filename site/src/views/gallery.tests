import test_tabs { becomes_true, css, wait }
import ../playing { color_in, dance_keys, dance_lotus, is_lit, open_game, stage_color, verdict }

with test_tabs

test "a starred take lights its tile, and outlasts a worse one and a reload" {
  set_time_limit(120s)
  tab = open_game()
  tile = css("#piece-lotus canvas")
  middle = tab.bounding_box(tile).width / 2.0
  expect tab.color_at(tile, middle, middle).a == 0
  dance_lotus(tab)
  expect tab.color_at(tile, middle, middle).a > 50
  dance_lotus(tab, late: 250ms)
  expect tab.stored(:local, "album") == `{"presses_by_piece":{"lotus":[1500]}}`
  tab.reload()
  expect tab.count(css("#piece-lotus .is-won")) == 3 and tab.count(css(".is-won")) == 3
}

test "a starred take leads on to the next figure" {
  tab = open_game()
  dance_lotus(tab)
  tab.click("Next: Water Lily")
  expect tab.texts(css("hgroup")) == ["Water Lily 2 reversals in 12 beats"]
  expect tab.is_focused("Begin")
}

test "choosing a figure in the middle of a dance abandons it, and its trail" {
  tab = open_game()
  tab.click("Begin")
  wait(9500ms)
  expect stage_color(tab, 0.0, -440.0).a > 50
  tab.click(css("#piece-lotus"))
  wait(200ms)
  expect tab.is_focused("Begin") and stage_color(tab, 0.0, -440.0).a == 0
}

test "standing by in the Dahlia tangles the cords, and earns nothing" {
  tab = open_game()
  tab.click(css("#piece-dahlia"))
  tab.click("Begin")
  expect becomes_true(30s, () => tab.is_visible("Try again"))
  expect verdict(tab) == ["Tangled · 5% traced", "You missed 1 ring. The cords met in beat 3."]
  expect tab.count(css(".is-won")) == 0

  // The picture keeps the cords that caught, and this is the lead's hand.
  expect is_lit(tab, -119.0, 231.0)
}

test "a tile draws the take that was saved, even by another tab" {
  tab = open_game()
  tab.store(:local, "album", `{"presses_by_piece":{"lotus":[]}}`)
  wait(200ms)

  // With no press there's a loop across the top, where the target has nothing.
  expect color_in(tab, css("#piece-lotus canvas"), 0.0, -440.0).a > 200
}

test "takes that were saved before figures allowed for slips keep their stars" {
  tab = open_game()
  rose = "[905,1440,2330,2880,3780,4325,5220,5760,6660]"
  tab.store(:local, "album", `{"presses_by_piece":{"lotus":[1600],"rose":` + rose + "}}")
  tab.reload()
  expect tab.count(css("#piece-lotus .is-won")) == 2 and tab.count(css("#piece-rose .is-won")) == 3
}

test "the duets follow the Dahlia under their own heading, and a tile outlines both flowers" {
  tab = open_game()
  expect tab.texts(css("#piece-dahlia + h3")) == ["Duets"]
  expect tab.count(css("nav h3 ~ button")) == 6 and tab.count(css("h3 + #piece-orchid")) == 1

  // These are the tips of the Orchid's two top petals, and of a solo's partner's.
  tile = css("#piece-orchid canvas")
  expect color_in(tab, tile, 0.0, -450.0).a > 40 and color_in(tab, tile, 0.0, -265.0).a > 40
  expect color_in(tab, css("#piece-lily canvas"), 0.0, -265.0).a == 0
}

test "the Dahlia leads on to the first duet, whose take is kept beside what was saved before" {
  set_time_limit(240s)
  tab = open_game()
  draft = `"fourfold.PPPLPL.9.170.outward.4.6"`
  tab.store(:local, "album", `{"presses_by_piece":{"lotus":[1600]}}`)
  tab.store(:local, "draft", draft)
  tab.visit("/?figure=dahlia")
  tab.set_frame_rate(9)

  // A beat of the Dahlia is 600 ms, and the count-in has three.
  beats = [2, 8, 10, 16, 18, 24, 26, 32, 34]
  dance_keys(tab, beats.map(beat => (600ms * (beat + 3), "space")))
  wait(5s)
  tab.click("Next: Orchid")
  expect tab.texts(css("hgroup")) == ["Orchid 3 reversals in 12 beats"]
  dance_keys(tab, [(3s, "space"), (4520ms, "f"), (6s, "f")])
  wait(3s)
  tab.reload()
  expect tab.count(css("#piece-orchid .is-won")) == 3
    and tab.count(css("#piece-lotus .is-won")) == 2
  album = tab.stored(:local, "album") else ""
  expect album.starts_with(`{"presses_by_piece":{"lotus":[1600],"dahlia":[360,`)
  expect album.ends_with(`"orchid":[900]},"partner_presses_by_piece":{"orchid":[1812,2700]}}`)
  expect tab.stored(:local, "draft") == draft
  tile = css("#piece-orchid canvas")
  expect color_in(tab, tile, 0.0, -450.0).a > 130 and color_in(tab, tile, 0.0, -265.0).a > 130
}

test "a duet's tile draws the partner as it was danced" {
  tab = open_game()
  tile = css("#piece-orchid canvas")
  var seen = List<Bool>()
  for partner in ["[1800,2700]", "[]"] {
    lead = `{"presses_by_piece":{"orchid":[900]},`
    tab.store(:local, "album", lead + `"partner_presses_by_piece":{"orchid":` + partner + "}}")
    wait(200ms)

    // With no press, the partner has a petal here, where the target has nothing.
    seen.push(color_in(tab, tile, -155.8, 214.4).a > 130)
  }

  expect seen == [false, true]
}

test "a tile draws a take on the cord that was saved with it" {
  tab = open_game()
  tile = css("#piece-lotus canvas")
  var seen = List<List<Bool>>()
  for cords in [`{"lotus":120}`, `{}`] {
    tab.store(
      :local,
      "album",
      `{"presses_by_piece":{"lotus":[1500]},"cords_by_piece":` + cords + "}",
    )
    wait(200ms)

    // These are the tip of one petal, on a cord of 120 and of 180.
    seen.push([(165.0, -342.0), (191.0, -396.0)].map(((x, y)) => color_in(tab, tile, x, y).a > 200))
  }

  expect seen == [[true, false], [false, true]]
}
