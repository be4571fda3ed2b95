import test_tabs { BrowserTab, css, wait }
import ../playing {
  chosen_cord, color_in, dance_keys, dance_lotus, final_verdict, open_game, stage_color,
  stars_earned, verdict,
}
import ../rules/circle { point_at }
import ../rules/repertoire { Piece }

with test_tabs

test "a starred take lights its tile, and outlasts a worse one and a reload" {
  set_time_limit(120s)
  tab = open_game()
  tile = css("#piece-lotus canvas")
  middle = tab.bounding_box(tile).width / 2.0
  expect tab.color_at(tile, middle, middle).a == 0
  dance_lotus(tab)
  expect tab.color_at(tile, middle, middle).a > 50
  dance_lotus(tab, late: 250ms)
  expect tab.stored(:local, "album") == `{"presses_by_piece":{"lotus":[1500]}}`
  tab.reload()
  expect tab.count(css("#piece-lotus .is-won")) == 3 and tab.count(css(".is-won")) == 3
}

test "a starred take leads on to the next figure" {
  tab = open_game()
  dance_lotus(tab)
  tab.click("Next: Water Lily")
  expect tab.texts(css("hgroup")) == ["Water Lily 2 reversals in 12 beats"]
  expect tab.is_focused("Begin")
}

test "choosing a figure in the middle of a dance abandons it, and its trail" {
  tab = open_game()
  tab.click("Begin")
  wait(9500ms)
  expect stage_color(tab, 0.0, -440.0).a > 50
  tab.click(css("#piece-lotus"))
  wait(200ms)
  expect tab.is_focused("Begin") and stage_color(tab, 0.0, -440.0).a == 0
}

test "a tile draws the take that was saved, even by another tab" {
  tab = open_game()
  tab.store(:local, "album", `{"presses_by_piece":{"lotus":[]}}`)
  wait(200ms)

  // With no press there's a loop across the top, where the target has nothing.
  expect color_in(tab, css("#piece-lotus canvas"), 0.0, -440.0).a > 200
}

test "takes that were saved before figures allowed for slips keep their stars" {
  tab = open_game()
  rose = "[905,1440,2330,2880,3780,4325,5220,5760,6660]"
  tab.store(:local, "album", `{"presses_by_piece":{"lotus":[1600],"rose":` + rose + "}}")
  tab.reload()
  expect tab.count(css("#piece-lotus .is-won")) == 2 and tab.count(css("#piece-rose .is-won")) == 3
}

test "the duets follow the Dahlia under their own heading, and a tile outlines both flowers" {
  tab = open_game()
  expect tab.texts(css("#piece-dahlia + h3")) == ["Duets"]
  expect tab.count(css("nav h3 ~ button")) == 6 and tab.count(css("h3 + #piece-orchid")) == 1

  // These are the tips of the Orchid's two top petals, and of a solo's partner's.
  tile = css("#piece-orchid canvas")
  expect color_in(tab, tile, 0.0, -450.0).a > 40 and color_in(tab, tile, 0.0, -265.0).a > 40
  expect color_in(tab, css("#piece-lily canvas"), 0.0, -265.0).a == 0
}

test "the Dahlia leads on to the first duet, whose take is kept beside what was saved before" {
  set_time_limit(240s)
  tab = open_game()
  draft = `"fourfold.PPPLPL.9.170.outward.4.6"`
  tab.store(:local, "album", `{"presses_by_piece":{"lotus":[1600]}}`)
  tab.store(:local, "draft", draft)
  tab.visit("/?figure=dahlia")
  tab.set_frame_rate(9)

  // A beat of the Dahlia is 600 ms, and the count-in has three.
  beats = [2, 8, 10, 16, 18, 24, 26, 32, 34]
  dance_keys(tab, beats.map(beat => (600ms * (beat + 3), "space")))
  wait(5s)
  tab.click("Next: Orchid")
  expect tab.texts(css("hgroup")) == ["Orchid 3 reversals in 12 beats"]
  dance_keys(tab, [(3s, "space"), (4520ms, "f"), (6s, "f")])
  wait(3s)
  tab.reload()
  expect tab.count(css("#piece-orchid .is-won")) == 3
    and tab.count(css("#piece-lotus .is-won")) == 2
  album = tab.stored(:local, "album") else ""
  expect album.starts_with(`{"presses_by_piece":{"lotus":[1600],"dahlia":[360,`)
  expect album.ends_with(`"orchid":[900]},"partner_presses_by_piece":{"orchid":[1812,2700]}}`)
  expect tab.stored(:local, "draft") == draft
  tile = css("#piece-orchid canvas")
  expect color_in(tab, tile, 0.0, -450.0).a > 130 and color_in(tab, tile, 0.0, -265.0).a > 130
}

test "a duet's tile draws the partner as it was danced" {
  tab = open_game()
  tile = css("#piece-orchid canvas")
  var seen = List<Bool>()
  for partner in ["[1800,2700]", "[]"] {
    outer = `{"presses_by_piece":{"orchid":[900]},`
    tab.store(:local, "album", outer + `"partner_presses_by_piece":{"orchid":` + partner + "}}")
    wait(200ms)

    // With no press, the partner has a petal here, where the target has nothing.
    seen.push(color_in(tab, tile, -155.8, 214.4).a > 130)
  }

  expect seen == [false, true]
}

test "a tile draws a take on the cord that was saved with it" {
  tab = open_game()
  tile = css("#piece-lotus canvas")
  var seen = List<List<Bool>>()
  for cords in [`{"lotus":120}`, `{}`] {
    tab.store(
      :local,
      "album",
      `{"presses_by_piece":{"lotus":[1500]},"cords_by_piece":` + cords + "}",
    )
    wait(200ms)

    // These are the tip of one petal, on a cord of 120 and of 180.
    seen.push([(165.0, -342.0), (191.0, -396.0)].map(((x, y)) => color_in(tab, tile, x, y).a > 200))
  }

  expect seen == [[true, false], [false, true]]
}

// The Camellia and the Columbine have the same rings for the outer poi.
fn outer_keys(late: Duration = 0s) -> List<(Duration, Str)> {
  rings = [3s, 5500ms, 7s, 9500ms, 11s, 13500ms, 15s, 17500ms, 19s]
  rings.map(ring => (ring + late, "space"))
}

// The lengths of cord on which the Camellia's tile has the last of its furthest petals.
fn camellia_cords(tab: BrowserTab) -> List<Int> {
  tile = css("#piece-camellia canvas")
  tips = Piece.camellia.figure().poses.filter(moment => moment.outer.step == moment.outer.arm_step)
  tip = tips[tips.size - 1].outer.arm_step
  cords: List<Int> = [120, 180, 200]
  cords.filter(length => {
    place = point_at(tip, 260 + length)
    color_in(tab, tile, place.x, place.y).a > 200
  })
}

test "the Camellia's tile shows its best take, on the cord that it was danced with" {
  set_time_limit(240s)
  tab = open_game("/?figure=camellia")
  stars = css("#piece-camellia .is-won")
  tab.click("Short")
  dance_keys(tab, outer_keys(late: 200ms))
  expect final_verdict(tab)[0] == "Closed · 76% traced" and stars_earned(tab) == 1
  tab.reload()
  expect chosen_cord(tab) == ["Usual"] and tab.count(stars) == 1 and camellia_cords(tab) == [120]

  dance_keys(tab, outer_keys())
  expect final_verdict(tab)[0] == "Closed · 100% traced"
  expect tab.count(stars) == 3 and camellia_cords(tab) == [180]
  album = tab.stored(:local, "album")
  tab.click("Long")
  dance_keys(tab, outer_keys())
  expect final_verdict(tab)[0] == "Closed · 100% traced" and tab.stored(:local, "album") == album
  expect tab.count(stars) == 3 and camellia_cords(tab) == [180]
}

test "whichever cord is chosen, an older take and a tile with none stay on their usual cords" {
  tab = open_game()
  tab.click(each("Short", "Long"))
  tab.store(:local, "album", `{"presses_by_piece":{"lotus":[1500]}}`)
  wait(200ms)
  expect tab.count(css("#piece-lotus .is-won")) == 3
  expect color_in(tab, css("#piece-lotus canvas"), 191.0, -396.0).a > 200
  expect color_in(tab, css("#piece-orchid canvas"), 0.0, -445.0).a > 40
}

test "a dance on a refused cord is kept on the one that it had" {
  set_time_limit(120s)
  tab = open_game("/?figure=dragonfly")
  tab.click("Long")
  dance_keys(tab, [(5s, "space"), (7500ms, "space"), (11s, "space")])
  wait(3s)
  expect tab.count(css("#piece-dragonfly .is-won")) == 3
  expect tab.stored(:local, "album") == `{"presses_by_piece":{"dragonfly":[1050,1800,2850]}}`
}

test "the last duet on a short cord is saved with both hands and its cord, and leads nowhere" {
  set_time_limit(120s)
  tab = open_game()
  tab.click(css("#piece-columbine"))
  tab.click("Short")
  partner_rings = [4s, 5500ms, 8s, 9500ms, 12s, 13500ms, 16s, 17500ms, 20s]
  dance_keys(tab, (outer_keys() + partner_rings.map(ring => (ring, "f"))).sorted_by(key => key.0))
  wait(3s)
  expect verdict(tab)[0] == "Closed · 100% traced" and stars_earned(tab) == 3
  expect tab.texts(css(".controls .grand")) == ["Try again"]
  expect tab.stored(:local, "album")
    == `{"presses_by_piece":{"columbine":[540,1440,1980,2880,3420,4320,4860,5760,6300]},`
      + `"partner_presses_by_piece":{"columbine":[900,1440,2340,2880,3780,4320,5220,5760,6660]},`
      + `"cords_by_piece":{"columbine":120}}`
}
