import test_tabs { css }
import ../playing { advice_in, open_composer, open_draft }

with test_tabs

test "an open routine can't be performed until its advice is taken" {
  tab = open_composer()
  expect advice_in(tab) == "It closes, and the cords never meet."

  // Three phrases then have two more beats of petals than loops, each of 300 ticks of 5 steps.
  for beat in 4..=6 { tab.click("Beat {beat}: loops") }
  expect advice_in(tab)
    == "The poi ends 180° from its start. It would close at 2, 4, 6, 8 or 10 turns a lap."
  expect tab.is_disabled("Perform it")
  tab.type("Turns a lap", "6")
  tab.click("Perform it")
  expect tab.texts(css("hgroup")) == ["Wildflower 5 reversals in 24 beats"]
  expect tab.count(css(".beat.loops")) == 9 and tab.is_focused("Begin")
}

test "a tangled routine can't be performed until its arms are spread" {
  tab = open_composer()
  tab.type("Arms apart", "1")
  expect advice_in(tab).starts_with("It tangles in beat ") and tab.is_disabled("Perform it")
  tab.type("Arms apart", "6")
  expect tab.is_enabled("Perform it")
}

test "a saved draft that a slip could tangle opens, and can be performed once it's mended" {
  tab = open_draft("fourfold.PPPLPL.9.170.outward.4.3")
  expect advice_in(tab)
    == "It leaves no room for a slip. A slip could make the cords meet in beat 4. "
      + "Set the arms nearer to 180° apart."
  expect tab.is_disabled("Perform it")
  tab.type("Arms apart", "6")
  tab.click("Perform it")
  expect tab.address().ends_with("?figure=fourfold.PPPLPL.9.170.outward.4.6")
}

test "a saved draft that a slip could leave open opens, and can be performed once it's mended" {
  tab = open_draft("sixfold.PPPL.2.175.inward.5.5")
  expect advice_in(tab)
    == "It leaves no room for a slip. A slip could leave it open. Try 4, 6, 8 or 10 turns a lap."
  expect tab.is_disabled("Perform it")
  tab.type("Turns a lap", "4")
  expect tab.is_enabled("Perform it")
}

test "a duet that two slips could tangle is refused with its beat" {
  tab = open_draft("fourfold.PLLLLL.3.200.inward.4.3.PPPPPL")
  expect advice_in(tab).contains("A slip could make the cords meet in beat 19.")
  tab.type("Arms apart", "6")
  expect tab.is_enabled("Perform it")
}

test "a duet's advice says which poi is or could be left open, and fits its room on a phone" {
  set_time_limit(120s)
  slip = "It leaves no room for a slip. A slip could"
  (written, advice, petals, turns) = each(
    (
      "threefold.LLLPPPPP.5.190.outward.3.6.LPPPPPPP",
      "The outer poi ends 180° from its start. Try 2, 4, 6, 8 or 10 turns a lap.",
      "3",
      "4",
    ),
    (
      "threefold.LLLPPPPP.5.190.outward.4.6.LPPPPPPP",
      "The outer poi ends 180° from its start, and the partner 180°. "
        + "Try 2, 4, 6, 8 or 10 turns a lap, and 3, 5 or 7 petals.",
      "5",
      "6",
    ),
    (
      "sixfold.LLPP.4.160.outward.3.6.LPPL",
      "{slip} leave the partner open. Try 4, 5, 6, 7 or 8 petals.",
      "4",
      "4",
    ),
    (
      "sixfold.PPPL.2.160.outward.3.6.LLPP",
      "{slip} leave the outer poi open. Try 4, 6, 8 or 10 turns a lap.",
      "3",
      "4",
    ),
    (
      "sixfold.LPPL.2.160.outward.3.6.LPPL",
      "{slip} leave both poi open. "
        + "Try 3, 4, 5, 6, 7, 8, 9 or 10 turns a lap, and 4, 5, 6, 7 or 8 petals.",
      "4",
      "3",
    ),
  )
  tab = open_draft(written)
  expect advice_in(tab) == advice and tab.is_disabled("Perform it")
  refused = tab.bounding_box("Undo").y
  tab.type("Partner's petals", petals)
  tab.type("Turns a lap", turns)
  expect tab.is_enabled("Perform it") and tab.bounding_box("Undo").y == refused
}

test "on a phone, Undo stays put when the advice changes" {
  tab = open_draft("fourfold.PPPLPL.9.170.outward.4.3")
  refused = tab.bounding_box("Undo").y
  tab.type("Arms apart", "6")
  expect tab.is_enabled("Perform it") and tab.bounding_box("Undo").y == refused
}
