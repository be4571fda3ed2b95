// Steps and questions that the page's tests share.
import test_tabs { BrowserTab, TestColor, css, open_tab, wait }

pub fn open_game(address: Str = "/") -> BrowserTab {
  tab = open_tab(address)
  tab.set_frame_rate(10)
  tab
}

// The Lotus has twelve beats of 750 ms after a count-in of three, and its one cue is on the fifth.
pub fn dance_lotus(tab: BrowserTab, late: Duration = 0s) {
  tab.press("r")
  wait(6s + late)
  tab.press("space")
  wait(7s)
}

// The color at a place on the stage, which is a square in the middle of its canvas.
pub fn stage_color(tab: BrowserTab, x: F64, y: F64) -> TestColor {
  box = tab.bounding_box(css(".stage canvas"))
  tab.color_at(
    css(".stage canvas"),
    box.width * (0.5 + x / 1040.0),
    box.height * (0.5 + y / 1040.0),
  )
}

pub fn is_lit(tab: BrowserTab, x: F64, y: F64) -> Bool { stage_color(tab, x, y).a > 240 }
