import test_tabs { css, wait }
import ../playing {
  advice_in, color_in, first_draft, open_composer, open_draft, open_game, phrase_in, written_in,
}

with test_tabs

test "composing pauses a dance, and closing keeps the draft" {
  tab = open_game()
  tab.click("Begin")
  tab.click("Compose")
  tab.type("Form", "Sixfold")
  tab.press_in("Close", "r")
  tab.press("escape")
  wait(1s)
  expect tab.is_visible("Paused")
  tab.click("Compose")
  expect phrase_in(tab, "outer").size == 4 and phrase_in(tab, "partner") == "PPPP"
}

test "a surprise is always ready to perform" {
  tab = open_composer()
  for _ in 0..3 {
    tab.type("Arms apart", "1")
    tab.click("Surprise me")
    expect tab.is_enabled("Perform it") and not phrase_in(tab, "partner").has('L')
  }
}

test "the preview follows the draft" {
  tab = open_composer()
  tab.resize(900, 800)
  preview = css(".proof canvas")

  // The draft faces outward, so its lowest point is an arm and a cord below the chest.
  expect color_in(tab, preview, 0.0, 450.0).a > 240
  tab.type("Cord length", "120")
  expect color_in(tab, preview, 0.0, 450.0).a == 0 and color_in(tab, preview, 0.0, 380.0).a > 240
}

test "after the last Undo, the keys still stay in the dialog" {
  tab = open_composer()
  tab.click("Beat 1: loops")
  tab.press_in("Undo", "enter")
  wait(500ms)
  tab.press("r")
  tab.press("escape")
  expect tab.count(css("dialog")) == 0 and tab.is_visible("Begin")
}

test "flipping a beat of the partner's makes a duet, which a surprise keeps and Undo takes back" {
  set_time_limit(120s)
  tab = open_composer()
  tab.click("Partner's beat 1: petals")
  expect written_in(tab) == "{first_draft}.LPPPPPPP" and tab.is_enabled("Perform it")
  tab.type("Partner's petals", "4")
  expect advice_in(tab) == "The partner ends 180° from its start. Try 3, 5 or 7 petals."
  expect tab.is_disabled("Perform it")
  tab.click("Surprise me")
  expect phrase_in(tab, "partner").has('L') and tab.is_enabled("Perform it")
  for _ in 0..3 { tab.click("Undo") }
  expect written_in(tab) == first_draft and tab.is_disabled("Undo")
}

test "a duet's draft is fitted to a new form, outlasts a reload, and can be performed" {
  set_time_limit(120s)
  tab = open_draft("single.LLLPPPPPPLLL.4.190.inward.5.6.PPLLLLLLPPPP")
  tab.type("Form", "Sixfold")
  tab.reload()
  tab.click("Compose")
  tab.click("Perform it")
  expect tab.address().ends_with("?figure=sixfold.LPPL.4.190.inward.6.6.PLLP")
}

test "both rows of twelve beats and every button fit a phone" {
  tab = open_draft("single.LLLPPPPPPLLL.4.190.inward.5.7.PPLLLLLLPPPP")
  (dialog, perform) = (tab.bounding_box(css("dialog")), tab.bounding_box("Perform it"))
  expect perform.y + perform.height <= dialog.y + dialog.height <= 800.0
  tab.resize(320, 568)
  expect not tab.overflows_horizontally(css("dialog"))
}
