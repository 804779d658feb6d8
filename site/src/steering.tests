import test_tabs { BrowserTab, css, wait }
import ./helpers {
  go_to_maze, let_camera_land, maze_rows, maze_shown, open_game, press_keys, save_at, save_in_maze,
  saved_game, store_save, take_fingers, whereabouts,
}
import ./maze { Finger }

with test_tabs

const stage = css(".stage")
const at_the_top = "High Five Schoolyard · depth 0"

// On the first hand, this is where the little finger's Promise is drawn.
fn point_at_promise(tab: BrowserTab) { tab.point_at(stage, 115.0, -52.0) }

fn spread_two_fingers_over_peace(tab: BrowserTab) {
  tab.finger_down(stage, -100.0, -90.0, finger: 1)
  tab.finger_down(stage, -70.0, -90.0, finger: 2)
  tab.finger_move(stage, -125.0, -90.0, finger: 1)
}

// This zooms out by one hand, and holds the camera a quarter of the way to the next.
fn pinch_out_past_one_hand(tab: BrowserTab) {
  tab.finger_down(stage, -150.0, 0.0, finger: 1)
  tab.finger_down(stage, 150.0, 0.0, finger: 2)
  tab.finger_move(stage, 60.0, 0.0, finger: 1)
  tab.finger_move(stage, 80.0, 0.0, finger: 1)
}

fn let_go(tab: BrowserTab) {
  tab.finger_up(finger: 1)
  tab.finger_up(finger: 2)
}

test "a small hand lights up under the pointer" {
  tab = open_game()
  point_at_promise(tab)
  expect tab.attribute(css(".halo"), "data-finger") == "little"
  expect tab.texts(css(".aimed .name")) == ["Promise"]
}

test "a click on the sky, a right click and a drag all do nothing" {
  tab = open_game()
  tab.point_at(stage, 190.0, 150.0)
  tab.pointer_down()
  tab.pointer_up()
  point_at_promise(tab)
  tab.right_click(stage)
  tab.pointer_down()
  tab.point_at(stage, 50.0, -100.0)
  tab.pointer_up()
  expect whereabouts(tab) == at_the_top
}

test "one notch of the wheel dives toward the pointer, and one back zooms out" {
  tab = open_game()
  tab.scroll_by(css(".signpost .drawn-bead[data-finger=little]"), 0.0, -100.0)
  let_camera_land()
  expect whereabouts(tab) == "Promise Schoolyard · depth 1"
  for _ in 0..2 {
    tab.scroll_by(stage, 0.0, 100.0)
    let_camera_land()
    expect whereabouts(tab) == at_the_top
  }
}

test "a long scroll out passes back through hand after hand" {
  set_time_limit(120s)
  tab = open_game()
  take_fingers(tab, [:index, :middle, :ring])
  let_camera_land()
  var passed = List<Text>()
  for _ in 0..24 {
    tab.scroll_by(stage, 0.0, 100.0)
    name = tab.texts(css(".whereabouts strong"))[0]
    if passed.last() != name { passed.push(name) }
  }

  expect passed == ["Horns", "Good Luck", "Peace", "High Five"]
}

test "a pinch dives when it's let go" {
  tab = open_game()
  spread_two_fingers_over_peace(tab)
  wait(1s)
  expect whereabouts(tab) == at_the_top and tab.count(css(".mist")) == 1
  let_go(tab)
  expect whereabouts(tab) == "Peace Schoolyard · depth 1"
}

test "a pinch that's interrupted leaves the game as it was" {
  tab = open_game()
  spread_two_fingers_over_peace(tab)
  tab.cancel_touch()
  let_camera_land()
  expect whereabouts(tab) == at_the_top and tab.count(css(".mist")) == 0
}

test "a button that's pressed in the middle of a pinch wins" {
  tab = open_game()
  spread_two_fingers_over_peace(tab)
  tab.press_in("Take the ring finger to Point", "enter")
  let_go(tab)
  let_camera_land()
  expect whereabouts(tab) == "Point Schoolyard · depth 1" and tab.count(css(".signpost")) == 5
}

test "a pinch still dives if a finger slips back as it lifts" {
  tab = open_game()
  spread_two_fingers_over_peace(tab)
  tab.finger_move(stage, -123.0, -90.0, finger: 1)
  let_go(tab)
  expect whereabouts(tab) == "Peace Schoolyard · depth 1"
}

test "a thousand hands deep, a notch of the wheel and a pinch each zoom out by one" {
  tab = open_game(save: save_at(List.filled(999, Finger.middle) + [:index, :middle, :ring]))
  tab.scroll_by(stage, 0.0, 100.0)
  let_camera_land()
  expect whereabouts(tab) == "Good Luck Schoolyard · depth 1,001"

  tab.finger_down(stage, -100.0, 0.0, finger: 1)
  tab.finger_down(stage, 100.0, 0.0, finger: 2)
  tab.finger_move(stage, -20.0, 0.0, finger: 1)
  let_go(tab)
  expect whereabouts(tab) == "Peace Schoolyard · depth 1,000"
}

test "letting go of a long pinch doesn't undo a Backspace that came during it" {
  tab = open_game(save: save_at([:index, :middle, :ring, :thumb]))
  pinch_out_past_one_hand(tab)
  tab.press("backspace")
  tab.finger_move(stage, 78.0, 0.0, finger: 1)
  let_go(tab)
  let_camera_land()
  expect whereabouts(tab) == "Good Luck Schoolyard · depth 2" and saved_game(tab).dives == 0
  expect tab.count(css(".signpost")) == 5
}

test "a long pinch ends at the nearest hand" {
  (last_x, depth) = each((85.0, 3), (112.0, 2))
  tab = open_game(save: save_at([:index, :middle, :ring, :thumb]))
  pinch_out_past_one_hand(tab)
  tab.finger_move(stage, last_x, 0.0, finger: 1)
  let_go(tab)
  expect saved_game(tab).trail.size == depth
}

test "two fingers that tremble on the stage don't undo a Backspace" {
  set_time_limit(120s)
  tab = open_game(save: save_at([:index, :middle]))
  tab.finger_down(stage, -100.0, 0.0, finger: 1)
  tab.finger_down(stage, 100.0, 0.0, finger: 2)
  tab.press("backspace")
  wait(250ms)
  tab.finger_move(stage, -102.0, 0.0, finger: 1)
  let_go(tab)
  expect saved_game(tab).trail == [:index] and saved_game(tab).dives == 0
}

test "a pinch dives from the first hand, even if it began the wrong way" {
  set_time_limit(120s)
  tab = open_game()
  tab.finger_down(stage, -135.0, -90.0, finger: 1)
  tab.finger_down(stage, -70.0, -90.0, finger: 2)
  tab.finger_move(stage, -95.0, -90.0, finger: 1)
  tab.finger_move(stage, -130.0, -90.0, finger: 1)
  let_go(tab)
  expect saved_game(tab).trail == [:index]
}

test "a dive and a Backspace in the middle of a pinch both stand" {
  set_time_limit(120s)
  tab = open_game()
  spread_two_fingers_over_peace(tab)
  press_keys(tab, "4⌫")
  let_go(tab)
  expect saved_game(tab).trail.is_empty() and saved_game(tab).dives == 1
}

test "any moves that are made during a pinch stand, in this tab or another" {
  set_time_limit(120s)
  keys = each("0", "1⌫", "⌫3", "⌫1")
  (pinch_to, is_in_another_tab) = each((-150.0, false), (-20.0, true))
  tab = open_game(save: save_at([:middle, :middle]))
  mover = if is_in_another_tab { open_game() } else { tab }
  tab.finger_down(stage, -100.0, 0.0, finger: 1)
  tab.finger_down(stage, 100.0, 0.0, finger: 2)
  tab.finger_move(stage, pinch_to, 0.0, finger: 1)
  press_keys(mover, keys)

  moved = saved_game(mover)
  let_go(tab)
  expect saved_game(tab) == moved
}

test "a pick in the middle of a pinch stands, and letting go makes no dive" {
  set_time_limit(120s)
  (tab, other) = (open_game(), open_game())
  spread_two_fingers_over_peace(tab)
  other.click("Hunt the ring")
  let_go(tab)
  let_camera_land()
  expect saved_game(tab).pick == :ring and saved_game(tab).dives == 0
  expect tab.count(css(".signpost")) == 5
}

test "a pinch just after a step out dives into the hand that it's over" {
  set_time_limit(120s)
  tab = open_game(save: save_at([:little]))
  tab.press("backspace")
  wait(600ms)
  spread_two_fingers_over_peace(tab)
  let_go(tab)
  expect saved_game(tab).trail == [:index]
}

fn is_new_to_maze_5(tab: BrowserTab) -> Bool {
  maze_shown(tab) == "Maze 5"
    and whereabouts(tab) == at_the_top
    and tab.texts(css(".score"))[0].starts_with("0 dives")
    and tab.count(css(".signpost")) == 5
}

test "a pinch is dropped when another tab changes mazes, however far it then spreads" {
  set_time_limit(120s)
  (first, second) = (open_game(), open_game())
  press_keys(first, "23")
  let_camera_land()
  spread_two_fingers_over_peace(first)
  expect first.count(css(".signpost")) == 0
  go_to_maze(second, 5)
  for x in [0.0, 100.0, 190.0] { first.finger_move(stage, x, -90.0, finger: 2) }
  let_go(first)
  expect is_new_to_maze_5(first) and is_new_to_maze_5(second)

  go_to_maze(first, 1)
  expect whereabouts(first) == "Good Luck Schoolyard · depth 2" and saved_game(first).dives == 2

  // The next pinch is a new one.
  spread_two_fingers_over_peace(first)
  let_go(first)
  expect saved_game(first).dives == 3
}

test "a pinch is dropped in a tab that missed the change of maze" {
  set_time_limit(120s)
  tab = open_game()
  spread_two_fingers_over_peace(tab)
  store_save(tab, save_in_maze(5), is_heard: false)
  for x in each([-69.0, -68.0], [100.0, 190.0]) { tab.finger_move(stage, x, -90.0, finger: 2) }
  let_go(tab)
  expect is_new_to_maze_5(tab) and maze_rows(tab) == ["Maze 5 · 0 of 90 passages"]
}

test "the rest of a scroll is dropped when the maze changes, and the next one dives" {
  set_time_limit(120s)
  tab = open_game()
  tab.scroll_by(stage, 0.0, -100.0)
  store_save(tab, save_in_maze(5))
  for _ in 0..4 {
    wait(100ms)
    tab.scroll_by(stage, 0.0, -300.0)
  }

  let_camera_land()
  expect is_new_to_maze_5(tab) and maze_rows(tab) == ["Maze 5 · 0 of 90 passages"]
  tab.scroll_by(stage, 0.0, -100.0)
  wait(1s)
  expect saved_game(tab).dives == 1
}

test "a scroll is dropped in a tab that missed the change of maze, and the next one dives" {
  set_time_limit(120s)
  tab = open_game()
  store_save(tab, save_in_maze(5), is_heard: false)

  // A short scroll asks for its move as it ends, and a long one partway through.
  for _ in 0..each(1, 12) { tab.scroll_by(stage, 0.0, -100.0) }
  let_camera_land()
  expect is_new_to_maze_5(tab) and maze_rows(tab) == ["Maze 5 · 0 of 90 passages"]
  tab.scroll_by(stage, 0.0, -100.0)
  wait(1s)
  expect saved_game(tab).dives == 1
}

test "a pinch stays dropped when the maze changes and then changes back" {
  set_time_limit(120s)
  tab = open_game()
  spread_two_fingers_over_peace(tab)
  for number in [5, 1] { store_save(tab, save_in_maze(number)) }
  tab.finger_move(stage, 190.0, -90.0, finger: 2)
  let_go(tab)
  expect whereabouts(tab) == at_the_top and tab.count(css(".signpost")) == 5
}

test "a tap that began in another maze is no dive" {
  set_time_limit(120s)
  tab = open_game()
  tab.finger_down(stage, -85.0, -90.0)
  has_changed = each(false, true)
  if has_changed { store_save(tab, save_in_maze(5)) }
  tab.finger_up()
  expect saved_game(tab).dives == if has_changed { 0 } else { 1 }
}
