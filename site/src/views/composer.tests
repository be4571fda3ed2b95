import test_tabs { BrowserTab, css, wait }
import ../playing { color_in, open_game }

with test_tabs

fn open_composer() -> BrowserTab {
  tab = open_game()
  tab.click("Compose")
  tab
}

fn report(tab: BrowserTab) -> Text { tab.texts(css(".proof p")).join("") }

test "an open routine can't be performed until its advice is taken" {
  tab = open_composer()
  expect report(tab) == "It closes, and the cords never meet."

  // Three phrases then have two more beats of petals than loops, each of 300 ticks of 5 steps.
  for beat in 4..=6 { tab.click("Beat {beat}: loops") }
  expect report(tab)
    == "The poi ends 180° from its start. It would close at 2, 4, 6, 8 or 10 turns a lap."
  expect tab.is_disabled("Perform it")
  tab.type("Turns a lap", "6")
  tab.click("Perform it")
  expect tab.texts(css("hgroup")) == ["Wildflower 5 reversals in 24 beats"]
  expect tab.count(css(".beat.loops")) == 9 and tab.is_focused("Begin")
}

test "a tangled routine can't be performed either" {
  tab = open_composer()
  tab.type("Arms apart", "1")
  expect report(tab).starts_with("It tangles in beat ") and tab.is_disabled("Perform it")
  tab.type("Arms apart", "6")
  expect tab.is_enabled("Perform it")
}

test "composing pauses a dance, and closing keeps the draft" {
  tab = open_game()
  tab.click("Begin")
  tab.click("Compose")
  tab.type("Form", "Sixfold")
  tab.press_in("Close", "r")
  tab.press("escape")
  wait(1s)
  expect tab.is_visible("Paused")
  tab.click("Compose")
  expect tab.count(css(".phrase button")) == 4
}

test "a surprise is always ready to perform" {
  tab = open_composer()
  for _ in 0..3 {
    tab.type("Arms apart", "1")
    tab.click("Surprise me")
    expect tab.is_enabled("Perform it")
  }
}

test "the preview follows the draft" {
  tab = open_composer()
  tab.resize(900, 800)
  preview = css(".proof canvas")

  // The draft faces outward, so its lowest point is an arm and a cord below the chest.
  expect color_in(tab, preview, 0.0, 450.0).a > 240
  tab.type("Cord length", "120")
  expect color_in(tab, preview, 0.0, 450.0).a == 0 and color_in(tab, preview, 0.0, 380.0).a > 240
}

test "a draft outlasts a reload" {
  tab = open_composer()
  tab.type("Cord length", "150")
  tab.reload()
  tab.click("Compose")
  expect tab.value("Cord length") == "150"
}

test "no change to a draft is lost, with its tab or to another tab that's behind" {
  set_time_limit(120s)
  (first, second) = (open_composer(), open_game())
  match each("form", "fields", "surprise") {
    "form" => first.type("Form", "Sixfold")
    "fields" => {
      first.click("Beat 1: loops")
      first.type("Facing", "Inward")
      first.type("Turns a lap", "7")
      first.type("Partner's petals", "8")
      first.type("Arms apart", "1")
    }
    else => first.click("Surprise me")
  }

  written = draft_in(first)
  first.close()
  second.click("Compose")
  expect draft_in(second) == written
  second.close()
  expect draft_in(open_composer()) == written
}

fn draft_in(tab: BrowserTab) -> List<Text> {
  fields = ["Form", "Facing", "Turns a lap", "Cord length", "Partner's petals", "Arms apart"]
  beats = List.filled_by(
    tab.count(css(".phrase button")),
    beat => tab.name_of(css(".phrase button:nth-of-type({beat + 1})")),
  )
  fields.map(field => tab.value(field)) + beats
}

fn open_saved(written: Str) -> BrowserTab {
  tab = open_game()
  tab.store(:local, "draft", "\"{written}\"")
  tab.reload()
  tab.click("Compose")
  tab
}

test "a saved draft that a slip could tangle opens, and can be performed once it's mended" {
  tab = open_saved("fourfold.PPPLPL.9.170.outward.4.3")
  expect report(tab)
    == "It leaves no room for a slip. A slip could make the cords meet in beat 4. "
      + "Set the arms nearer to 180° apart."
  expect tab.is_disabled("Perform it")
  tab.type("Arms apart", "6")
  tab.click("Perform it")
  expect tab.address().ends_with("?figure=fourfold.PPPLPL.9.170.outward.4.6")
}

test "so does one that a slip could leave open" {
  tab = open_saved("sixfold.PPPL.2.175.inward.5.5")
  expect report(tab)
    == "It leaves no room for a slip. A slip could leave it open. Try 4, 6, 8 or 10 turns a lap."
  expect tab.is_disabled("Perform it")
  tab.type("Turns a lap", "4")
  expect tab.is_enabled("Perform it")
}
