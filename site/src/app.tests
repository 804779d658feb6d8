import test_tabs
import ./helpers { open_game }

with test_tabs

test "random clicks and keys never break the page" {
  set_time_limit(120s)
  open_game(has_sound: true).run_random_steps(40)
}
