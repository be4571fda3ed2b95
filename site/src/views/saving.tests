import test_tabs { becomes_true }
import ../playing { dance_lotus, open_game }

test "a finished dance is saved as a PNG that's 1600 pixels square" with test_tabs {
  tab = open_game()
  dance_lotus(tab)
  tab.click("Save picture")
  expect becomes_true(10s, () => tab.downloads().size == 1)
  file = tab.downloads()[0]
  expect file.name == "Lotus.png" and file.body[1..].starts_with("PNG")
  expect file.body.be32(16) == 1600 and file.body.be32(20) == 1600

  // An empty sky would pack into a tenth of this.
  expect file.body.size > 700_000
}

test "the picture is of the player's own dance, slips and all" with test_tabs {
  set_time_limit(120s)
  tab = open_game()
  for i, late in [0s, 250ms] {
    dance_lotus(tab, late: late)
    tab.click("Save picture")
    expect becomes_true(10s, () => tab.downloads().size == i + 1)
  }

  expect tab.downloads()[0].body != tab.downloads()[1].body
}
