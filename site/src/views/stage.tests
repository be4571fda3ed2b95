import test_tabs { BrowserTab, css, wait }
import ../playing { open_game }

with test_tabs

// This allows for the rounding of a scroll to whole pixels.
fn is_in_view(tab: BrowserTab, window_height: Int) -> Bool {
  box = tab.bounding_box(css(".stage"))
  box.y > -1.0 and box.y + box.height < F64(window_height) + 1.0
}

test "on a small phone, beginning a dance doesn't scroll the stage away" {
  tab = open_game()
  tab.resize(375, 553)
  tab.click(css(".stage"))
  wait(200ms)
  expect tab.is_focused("Reverse") and is_in_view(tab, 553)
}
