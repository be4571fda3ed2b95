import test_tabs { BrowserTab, TestColor, css, open_blank_tab, wait }
import ../playing { dance_keys, dance_lotus, open_game, save, stage_color, stars_earned, verdict }

with test_tabs

const refusal = "That link's figure can't be danced, so here is the Lotus."

test "a copied link opens the same composed figure" {
  tab = open_game()
  tab.click("Compose")
  tab.click("Perform it")
  tab.click("Copy link")
  expect copied_query(tab) == "figure=threefold.LLLLLLPP.5.190.outward.3.5"
  tab.visit("/?{copied_query(tab)}")
  expect tab.texts(css("hgroup")) == ["Wildflower 5 reversals in 24 beats"]
}

test "a reload keeps the chosen piece" {
  tab = open_game()
  tab.click(css("#piece-frost"))
  tab.reload()
  expect tab.texts(css("hgroup")) == ["Frost 11 reversals in 24 beats"]
}

test "a link to a routine that tangles, stays open or makes no sense is refused" {
  written =
    each("single.LLLLLPPPPPPP.6.170.inward.5.1", "single.LLLLLPPPPPPP.5.170.inward.5.6", "x")
  tab = open_game("/?figure={written}")
  expect tab.is_visible(refusal)
  expect tab.texts(css("h2")) == ["Lotus"]
}

test "a link to a routine that leaves no room for a slip is refused" {
  tab = open_game(
    "/?figure={each("fourfold.PPPLPL.9.170.outward.4.3", "sixfold.PPPL.2.175.inward.5.5")}"
  )
  expect tab.is_visible(refusal)
  expect tab.texts(css("h2")) == ["Lotus"]
}

test "a duet's link is refused if its eighth part is malformed or a slip could spoil it" {
  written = each(
    "single.LLLPPPPPPLLL.4.190.inward.7.5.PPLL",
    "single.LLLPPPPPPLLL.4.190.inward.7.5.",
    "fourfold.PLLLLL.3.200.inward.4.3.PPPPPL",
    "sixfold.LLPP.4.160.outward.3.3.LPPL",
  )
  tab = open_game("/?figure={written}")
  expect tab.is_visible(refusal)
  expect tab.texts(css("h2")) == ["Lotus"]
}

test "a duet's link has eight parts" {
  query = "figure=fourfold.PLLLLL.3.200.inward.4.6.PPPPPL"
  tab = open_game("/?{query}")
  tab.click("Copy link")
  expect copied_query(tab) == query
  expect tab.texts(css("hgroup")) == ["Wildflower 14 reversals in 24 beats"]
}

test "a composed figure is scored, but lights no piece of the repertoire" {
  tab = open_game("/?figure=single.LLLLLPPPPPPP.6.120.inward.5.6")
  dance_lotus(tab)
  expect verdict(tab)[0] == "Closed · 100% traced" and tab.count(css("nav .is-won")) == 0
}

test "a link whose partner is all loops is a duet, though the partner has no ring" {
  set_time_limit(120s)
  tab = open_game("/?figure=single.LLLLLPPPPPPP.6.180.inward.5.6.LLLLLLLLLLLL")
  expect tab.texts(css("hgroup")) == ["Wildflower 1 reversal in 12 beats"]
  expect tab.count(css(".timeline")) == 2
  expect tab.count(css(".hand-outer .ring")) == 1 and tab.count(css(".hand-partner .ring")) == 0
  dance_keys(tab, [(6s, "space")])
  expect tab.is_visible("Reverse partner") and tab.is_visible("Reverse outer")
  wait(7s)
  expect verdict(tab)[0] == "Closed · 100% traced" and stars_earned(tab) == 3
  expect tab.stored(:local, "album") is none
  save(tab)
  expect tab.downloads()[0].name == "Wildflower.png"
}

test "after a link is refused, Copy link gives the Lotus, and doesn't pass the bad one on" {
  tab = open_game("/?figure=x")
  tab.click("Copy link")
  expect copied_query(tab) == "figure=lotus"
}

fn copied_query(tab: BrowserTab) -> Text {
  (_, query) = (tab.copied() else panic("nothing was copied")).cut('?')
  query else ""
}

test "however a figure came to the stage, its link opens it for a friend with no warning" {
  set_time_limit(120s)
  tab = open_game(
    each(
      "/",
      "/?figure=",
      "/?figure=frost&from=mail",
      "/?figure=single.LLLLLPPPPPPP.6.170.inward.5.1",
      "/?figure=single.LLLLLPPPPPPP.6.170.inward.5.6",
    )
  )
  friend = open_blank_tab(browser: "friend")
  friend.resize(320, 480)
  for controls in [List<Text>(), ["Compose", "Perform it"], [css("#piece-iris")]] {
    for control in controls { tab.press_in(control, "enter") }

    // Toasts pile up over the buttons, so this uses the keyboard.
    tab.press_in("Copy link", "enter")
    friend.visit("/?{copied_query(tab)}")
    expect friend.texts(css("hgroup")) == tab.texts(css("hgroup"))
    expect not friend.is_visible(refusal)
  }
}

test "Back returns to a composed figure after a click on the gallery" {
  tab = open_game("/?figure=threefold.LLLLLLPP.5.190.outward.3.5")
  tab.click(css("#piece-frost"))
  tab.back()
  expect tab.texts(css("hgroup")) == ["Wildflower 5 reversals in 24 beats"]
}

test "whatever takes its place, each composed figure can be got back from the history" {
  set_time_limit(120s)
  tab = open_game("/?figure=single.LLLLLPPPPPPP.6.120.inward.5.6")
  for figure in each(["own", "iris", "frost"], ["iris", "frost", "own", "own", "frost"]) {
    if figure == "own" {
      tab.click("Compose")
      tab.click("Perform it")
    } else {
      tab.click(css("#piece-{figure}"))
    }
  }

  if each(false, true) { tab.reload() }

  // The pieces can be had from the gallery, so they add no steps of their own.
  tab.back()
  expect tab.texts(css("hgroup")) == ["Wildflower 5 reversals in 24 beats"]
  tab.back()
  expect tab.texts(css("hgroup")) == ["Wildflower 1 reversal in 12 beats"]
  tab.forward()
  tab.forward()
  expect tab.texts(css("hgroup")) == ["Frost 11 reversals in 24 beats"]
}

test "Copy link and How to play come with the picture, and leave it and its verdict alone" {
  set_time_limit(120s)
  written = "fourfold.PPPLPL.9.170.outward.4.6"
  tab = open_game("/?figure={written}")

  // A beat is 562.5 ms, and the count-in has three.
  tab.click("Begin")
  wait(1688ms)
  for beat in 1..=24 {
    wait(if beat % 2 == 0 { 562ms } else { 563ms })
    if beat < 24 and beat % 6 is 0 | 3 | 4 | 5 { tab.press("space") }
  }

  wait(2s)
  expect verdict(tab) == ["Closed · 100% traced", "Beautifully done."]
  picture = colors_across(tab)
  expect picture.any(color => color.a > 240)

  tab.click("Copy link")
  expect copied_query(tab) == "figure={written}"
  tab.click("How to play")
  tab.press("r")
  expect tab.count(css("dialog")) == 1
  if each(true, false) { tab.press_in("Close", "space") } else { tab.press("escape") }
  wait(1s)
  expect tab.count(css("dialog")) == 0 and colors_across(tab) == picture
  expect verdict(tab) == ["Closed · 100% traced", "Beautifully done."]
  save(tab)

  friend = open_blank_tab(browser: "friend")
  friend.resize(320, 480)
  friend.visit("/?{copied_query(tab)}")
  expect friend.texts(css("hgroup")) == ["Wildflower 15 reversals in 24 beats"]
}

fn colors_across(tab: BrowserTab) -> List<TestColor> {
  List.filled_by(20, i => stage_color(tab, 0.0, F64(i) * 20.0 + 50.0))
}

test "the Wild Rose written out, and the first draft, are still good links" {
  (written, heading) = each(
    ("fivefold.LLLLLPPP.4.180.outward.5.3", "Wildflower 9 reversals in 40 beats"),
    ("threefold.LLLLLLPP.5.190.outward.3.5", "Wildflower 5 reversals in 24 beats"),
  )
  tab = open_game("/?figure={written}")
  expect tab.texts(css("hgroup")) == [heading] and not tab.is_visible(refusal)
}
