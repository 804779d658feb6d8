import random
import test_tabs { css }
import ./helpers {
  open_game, save_at, save_in_maze, saved_game, store_save, stored_save, take_fingers, whereabouts,
}

with test_tabs

// These have no pattern, so a finger that's dropped or repeated anywhere makes a different trail.
fn scattered_fingers(count: Size) -> List<Finger> {
  var rng = random.new(count)
  List.filled_by(count, _ => Finger.all[rng.below(5)])
}

test "the button and Backspace each retrace one finger, however deep the dive" {
  set_time_limit(120s)
  trail = scattered_fingers(each(60, 1001, 70_000))
  tab = open_game(save: save_at(trail))
  tab.click("Zoom out")
  expect saved_game(tab).trail == trail[..trail.size - 1]
  tab.press("backspace")
  expect saved_game(tab).trail == trail[..trail.size - 2]
  expect whereabouts(tab).ends_with(" depth {(trail.size - 2).with_commas()}")
}

test "a deep dive goes deeper, and back to a hand on its trail or to the top" {
  set_time_limit(120s)
  trail = scattered_fingers(each(60, 1001, 70_000))
  tab = open_game(save: save_at(trail))
  take_fingers(tab, [:ring])
  tab.press("1")
  expect saved_game(tab).trail == trail + [:ring, :thumb]
  tab.click(css(".trail li:nth-last-child(4) button"))
  expect saved_game(tab).trail == trail[..trail.size - 1]
  tab.press("0")
  expect whereabouts(tab) == "High Five Schoolyard · depth 0"
}

test "a dive of a hundred hands is retraced through every hand that it showed" {
  set_time_limit(120s)
  tab = open_game()
  var passed = List<Text>()
  for finger in scattered_fingers(100) {
    passed.push(whereabouts(tab))
    take_fingers(tab, [finger])
  }

  tab.reload()
  for place in reverse passed {
    tab.click("Zoom out")
    expect whereabouts(tab) == place
  }

  expect tab.is_disabled("Zoom out")
}

test "a move in a tab that missed a change of maze is made in the maze that it showed" {
  tab = open_game()
  store_save(tab, save_in_maze(5), is_heard: false)
  tab.press("2")
  expect whereabouts(tab) == "High Five Schoolyard · depth 0"
  kept = atlas.read_save(stored_save(tab) else "") else panic("it can't be read")
  expect kept.summaries().map(it => "{it.number}: {it.noted}") == ["1: 1", "5: 0"]
}
