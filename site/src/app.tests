import test_tabs { css }
import ./helpers { open_game, press_keys }

with test_tabs

test "random clicks and keys never break the page" {
  set_time_limit(120s)
  open_game(has_sound: true).run_random_steps(40)
}

test "README.md's first hunt goes as it says" {
  tab = open_game()
  for (key, pose, card) in [
    ("", "High Five", "Find the thimble, 3 dives away"),
    ("2", "Peace", "Find the thimble, 2 dives away"),
    ("3", "Good Luck", "Find the thimble, 1 dive away"),
    ("5", "Peace", "Find the puppet, 5 dives away"),
  ] {
    press_keys(tab, key)
    expect tab.texts(css(".whereabouts strong")) == [pose]
    expect tab.texts(css(".errand h2, mark")).join(", ") == card
  }

  expect tab.is_visible("You found the thimble!")
  expect tab.texts(css(".score")) == ["3 dives taken · par 14"]
}
