// How the page keeps time. Pauses are in pauses.tests.
import test_tabs { wait }
import ./playing { final_verdict, open_game, press_keys, stage_color, tick_shown }

with test_tabs

test "after a stall, the dance carries on from about where it was" {
  tab = open_game()
  tab.click("Begin")
  wait(3s)
  tab.set_frame_rate(1)
  wait(1s)
  before = tick_shown(tab)
  wait(3s)

  // Each of the three frames counts as 120 ms, which is 48 ticks.
  expect tick_shown(tab) == before + 3 * 48
}

// The dance is then at tick 600, and its last three beats before the ring take 500 ms each.
test "a change of tempo in mid-dance only changes the time that's still to come" {
  tab = open_game()
  tab.click("Begin")
  wait(3750ms)
  tab.click("Swift")
  press_keys(tab, [(1500ms, "space")])
  expect final_verdict(tab)[0] == "Closed · 100% traced"
  expect tab.stored(:local, "album") == `{"presses_by_piece":{"lotus":[1500]}}`
}

test "the demonstration holds still for someone who wants less motion" {
  tab = open_game()
  is_reduced = each(true, false)
  tab.set_reduced_motion(is_reduced)
  wait(2s)
  expect (stage_color(tab, 191.0, -396.0).a < 100) == is_reduced
}
