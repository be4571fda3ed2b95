import test_tabs
import ./playing { open_game }

with test_tabs

test "no run of clicks and keys breaks the page" {
  set_time_limit(120s)
  open_game().run_random_steps(40)
}
