import test_tabs { BrowserTab, css, wait }
import ./geometry { Point }
import ./helpers {
  Pointer, click_at, go_to_maze, let_camera_land, maze_shown, number_spot, open_chooser,
  open_game_on, picks, spot_of, standing,
}

with test_tabs

fn click_twice(tab: BrowserTab, spot: Point, pointer: Pointer, apart: Duration) {
  click_at(tab, spot, pointer)
  wait(apart)
  click_at(tab, spot, pointer)
}

test "a double click on a maze in the list opens it as she left it" {
  set_time_limit(120s)
  (width, height) = each((1280, 800), (1920, 1080))
  tab = open_game_on(width, height, :mouse)
  tab.press("2")
  go_to_maze(tab, 7)
  tab.press("1")
  open_chooser(tab)
  row = tab.bounding_box(css(".chooser li:first-child"))
  click_twice(tab, Point(row.x + 36.0, row.y + row.height / 2.0), :mouse, apart: each(120ms, 400ms))
  for _ in 0..2 {
    expect maze_shown(tab) == "Maze 1" and standing(tab) == "Peace, depth 1, 1 dive taken"
    expect tab.texts(css(".score, .tally"))
      == ["1 dive taken · par 14", "2 of 18 poses · 1 of 90 passages"]
    tab.reload()
  }

  go_to_maze(tab, 7)
  expect standing(tab) == "Promise, depth 1, 1 dive taken"
}

test "a double tap on Cancel or Close makes no move, and a later tap on the hand dives" {
  set_time_limit(120s)
  tab = open_game_on(390, 844, :finger)
  tab.tap("Take the index finger to Peace")
  let_camera_land()
  for (openers, closer) in [("How to play,Start over", "Cancel"), ("Maze 1", "Close")] {
    for opener in openers.split(',') { tab.tap(opener) }
    wait(1s)
    click_twice(tab, spot_of(tab, closer), :finger, apart: 120ms)
    expect tab.count(css("dialog")) == 0
    expect standing(tab) == "Peace, depth 1, 1 dive taken" and picks(tab).is_empty()
    wait(1s)
  }

  click_at(tab, number_spot(tab, 1), :finger)
  expect standing(tab) == "Thumbs Up, depth 2, 2 dives taken"
}
