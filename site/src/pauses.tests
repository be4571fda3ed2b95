import test_tabs { BrowserTab, css, wait }
import ./playing { dance_keys, final_verdict, is_lit, open_game, press_keys, stars_earned }

with test_tabs

test "a pause, or a look at another tab, holds the dance until it's counted in again" {
  set_time_limit(120s)
  tab = open_game()
  tab.click("Begin")
  wait(5s)
  if each(true, false) {
    tab.press("escape")
  } else {
    tab.hide()
    tab.show()
  }

  wait(3s)
  expect tab.is_visible("Paused")
  tab.click("Resume")
  wait(3250ms)
  tab.press("space")
  wait(7s)
  expect is_lit(tab, 191.0, -396.0)
}

test "Esc pauses the first count-in and Shift+Esc doesn't, and the stage counts in from 3 again" {
  tab = open_game()
  dance_keys(tab, [(1s, "shift+escape")])
  expect not tab.is_visible("Paused") and tab.texts(css(".count")) == ["2"]
  tab.press("escape")
  expect tab.is_visible("Paused")
  tab.click(css(".stage"))
  expect tab.texts(css(".count")) == ["3"]
  press_keys(tab, [(6s, "space")])
  expect final_verdict(tab)[0] == "Closed · 100% traced"
}

// The Lotus's ring comes 6 s after Begin, and its count-in lasts 2.25 s.
fn resume_lotus(paused_at: Duration) -> BrowserTab {
  tab = open_game()
  dance_keys(tab, [(paused_at, "escape")])
  tab.click("Resume")
  tab
}

test "a press at the end of the count-in answers the ring that the dance was paused at" {
  tab = resume_lotus(5990ms)
  press_keys(tab, [(2235ms, "space")])
  expect tab.texts(css(".remark")) == ["exact"] and tab.texts(css(".count")) == ["1"]
  expect final_verdict(tab)[0] == "Closed · 100% traced" and stars_earned(tab) == 3
  expect tab.stored(:local, "album") == `{"presses_by_piece":{"lotus":[1496]}}`
  tab.reload()
  expect tab.count(css("#piece-lotus .is-won")) == 3
}

test "a second press in the count-in does nothing" {
  tab = resume_lotus(5990ms)
  press_keys(tab, [(2s, "space"), (2200ms, "space")])
  expect final_verdict(tab)[0] == "Closed · 100% traced" and stars_earned(tab) == 3
  expect tab.count(css(".press")) == 1
}

test "a press before the count-in's last half beat does nothing" {
  tab = resume_lotus(5990ms)
  press_keys(tab, [(1s, "space")])
  expect final_verdict(tab)[0] == "Closed · 48% traced" and stars_earned(tab) == 0
  expect tab.count(css(".press")) == 0
}

test "a press in the count-in does nothing if no ring is near" {
  tab = resume_lotus(5s)
  press_keys(tab, [(2200ms, "space"), (3250ms, "space")])
  expect final_verdict(tab)[0] == "Closed · 100% traced" and stars_earned(tab) == 3
  expect tab.count(css(".press")) == 1
}

test "a press in the count-in is late if the pause came after the ring" {
  tab = resume_lotus(6100ms)
  press_keys(tab, [(2200ms, "space")])
  expect tab.texts(css(".remark")) == ["late"]
  expect final_verdict(tab)[0] == "Closed · 97% traced" and stars_earned(tab) == 2
}

test "in a duet's count-in, only the poi whose ring is waiting is reversed" {
  tab = open_game("/?figure=orchid")
  dance_keys(tab, [(3s, "space"), (4490ms, "escape")])
  tab.click("Resume")
  press_keys(tab, [(1400ms, "space"), (1400ms, "f")])
  expect tab.texts(css(".remark.hand-partner")) == ["exact"]
  expect tab.count(css(".hand-outer .press")) == 1
  press_keys(tab, [(3010ms - 1400ms, "f")])
  expect final_verdict(tab)[0] == "Closed · 100% traced" and stars_earned(tab) == 3
}

test "the button and the stage count in a count-in just as the key does" {
  set_time_limit(120s)
  target = each("Reverse", css(".stage"))
  tab = resume_lotus(5990ms)
  for (gap, marks) in [(1800ms, 0), (200ms, 1), (200ms, 1)] {
    wait(gap)
    tab.tap(target)
    expect tab.count(css(".press")) == marks
  }

  expect tab.texts(css(".remark")) == ["exact"] and tab.texts(css(".count")) == ["1"]
}
