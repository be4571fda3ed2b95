import test_tabs { BrowserTab, wait }
import ../playing { dance_lotus, open_game }

// Chromium packs a picture in real time, while the page's clock races ahead. So this wait can only
// be bounded by the test's time limit, and not by that clock.
fn save(tab: BrowserTab) {
  before = tab.downloads().size
  tab.click("Save picture")
  while tab.downloads().size == before { wait(100ms) }
  expect tab.downloads().size == before + 1
}

test "a finished dance is saved as a PNG that's 1600 pixels square" with test_tabs {
  set_time_limit(120s)
  tab = open_game()
  dance_lotus(tab)
  save(tab)
  file = tab.downloads()[0]
  expect file.name == "Lotus.png" and file.body[1..].starts_with("PNG")
  expect file.body.be32(16) == 1600 and file.body.be32(20) == 1600

  // An empty sky would pack into a tenth of this.
  expect file.body.size > 700_000
}

test "the picture is of the player's own dance, slips and all" with test_tabs {
  set_time_limit(120s)
  tab = open_game()
  for late in [0s, 250ms] {
    dance_lotus(tab, late: late)
    save(tab)
  }

  expect tab.downloads()[0].body != tab.downloads()[1].body
}
