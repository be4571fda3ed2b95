import test_tabs
import ../playing { dance_lotus, open_game, save }

test "a finished dance is saved as a PNG that's 1600 pixels square" with test_tabs {
  set_time_limit(120s)
  tab = open_game()
  dance_lotus(tab)
  save(tab)
  file = tab.downloads()[0]
  expect file.name == "Lotus.png" and file.body[1..].starts_with("PNG")
  expect file.body.be32(16) == 1600 and file.body.be32(20) == 1600

  // An empty sky would pack into a tenth of this.
  expect file.body.size > 700_000
}

test "the picture is of the player's own dance, slips and all" with test_tabs {
  set_time_limit(120s)
  tab = open_game()
  for late in [0s, 250ms] {
    dance_lotus(tab, late: late)
    save(tab)
  }

  expect tab.downloads()[0].body != tab.downloads()[1].body
}
