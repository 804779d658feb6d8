import test_tabs { BrowserTab, css, wait }
import ./geometry { Point }
import ./helpers {
  Pointer, click_at, go_to_maze, let_camera_land, maze_shown, number_spot, open_chooser, open_game,
  picks, press_keys, saved_game, spot_of, standing, stored_save, whereabouts,
}
import ./maze { Finger }

with test_tabs

fn click_twice(tab: BrowserTab, spot: Point, pointer: Pointer, apart: Duration) {
  click_at(tab, spot, pointer)
  wait(apart)
  click_at(tab, spot, pointer)
}

test "a double click on a maze in the list opens it as she left it" {
  set_time_limit(120s)
  (width, height) = each((1280, 800), (1920, 1080))
  tab = open_game(screen: (width, height))
  tab.press("2")
  go_to_maze(tab, 7)
  tab.press("1")
  open_chooser(tab)
  row = tab.bounding_box(css(".chooser li:first-child"))
  click_twice(tab, Point(row.x + 36.0, row.y + row.height / 2.0), :mouse, apart: each(120ms, 400ms))
  for _ in 0..2 {
    expect maze_shown(tab) == "Maze 1" and standing(tab) == "Peace, depth 1, 1 dive taken"
    expect tab.texts(css(".score, .tally"))
      == ["1 dive taken · par 14", "2 of 18 poses · 1 of 90 passages"]
    tab.reload()
  }

  go_to_maze(tab, 7)
  expect standing(tab) == "Promise, depth 1, 1 dive taken"
}

test "a double tap on Cancel or Close makes no move, and a later tap on the hand dives" {
  set_time_limit(120s)
  tab = open_game(screen: (390, 844), pointer: :finger)
  tab.tap("Take the index finger to Peace")
  let_camera_land()
  for (openers, closer) in [("How to play,Start over", "Cancel"), ("Maze 1", "Close")] {
    for opener in openers.split(',') { tab.tap(opener) }
    wait(1s)
    click_twice(tab, spot_of(tab, closer), :finger, apart: 120ms)
    expect tab.count(css("dialog")) == 0
    expect standing(tab) == "Peace, depth 1, 1 dive taken" and picks(tab).is_empty()
    wait(1s)
  }

  click_at(tab, number_spot(tab, 1), :finger)
  expect standing(tab) == "Thumbs Up, depth 2, 2 dives taken"
}

// All that a click could change. That leaves out a tooltip, which comes of just pointing.
fn everything(tab: BrowserTab) -> (List<Text>, Text?, Text?) {
  shown = tab.texts(css(".world, .quest, .notebook, dialog"))
  (shown, stored_save(tab), tab.stored(:local, "sound"))
}

// The second click is as late as it can be, and her hand has wobbled.
fn expect_idle_second_click(tab: BrowserTab, spot: Point, pointer: Pointer) {
  wait(499ms)
  after_one = everything(tab)
  click_at(tab, spot + Point(3.0, -2.0), pointer)
  expect everything(tab) == after_one
}

test "however a click closes a dialog, a second one there does nothing" {
  set_time_limit(240s)
  (width, height, pointer) =
    each((1280, 800, Pointer.mouse), (390, 844, :finger), (844, 390, :finger))
  tab = open_game(screen: (width, height), pointer: pointer)
  press_keys(tab, "23")
  for (openers, closer) in [
    ("Maze 1", "Close"),
    ("Maze 1", "Maze 1 · 2 of 90 passages"),
    ("Maze 1", "Go"),
    ("How to play", "Back to the hunt"),
    ("How to play", "Start over"),
    ("How to play,Start over", "Cancel"),
    ("How to play,Start over", "Erase"),
  ] {
    let_camera_land()
    for opener in openers.split(',') { tab.press_in(opener, "enter") }
    if closer == "Go" { tab.type("Maze number", "1") }
    tab.focus(closer)
    spot = spot_of(tab, closer)
    click_at(tab, spot, pointer)
    expect not tab.is_visible(closer)
    expect_idle_second_click(tab, spot, pointer)
    if tab.count(css("dialog")) > 0 { tab.press("escape") }
  }
}

test "whatever is behind a dialog takes no second click, but takes a later one" {
  set_time_limit(240s)
  pointer = each(Pointer.all)
  tab = open_game(screen: (1920, 1080), pointer: pointer)
  press_keys(tab, "2")
  for behind in [
    ".signpost [data-finger=index] circle", ".tile[data-finger=thumb]", ".back",
    ".trail li:first-child button", ".shelf button:last-child", "[aria-label=Sound]",
    ".notebook button",
  ] {
    let_camera_land()
    spot = spot_of(tab, css(behind))
    tab.press_in("Maze 1", "enter")

    // A click outside a dialog closes it.
    click_at(tab, spot, pointer)
    expect tab.count(css("dialog")) == 0
    expect_idle_second_click(tab, spot, pointer)

    before = everything(tab)
    wait(600ms)
    click_at(tab, spot, pointer)
    expect everything(tab) != before
  }
}

test "a dialog that's still open takes both clicks" {
  set_time_limit(120s)
  tab = open_game()
  open_chooser(tab)
  go = spot_of(tab, "Go")
  click_at(tab, go, :mouse)
  expect tab.is_visible("Pick a maze from 1 to 999.")
  tab.type("Maze number", "7")
  click_at(tab, go, :mouse)
  expect maze_shown(tab) == "Maze 7"
}

test "just after a dialog closes, a key or a click elsewhere works at once" {
  set_time_limit(120s)
  tab = open_game()
  open_chooser(tab)
  click_twice(tab, spot_of(tab, "Close"), :mouse, apart: 100ms)
  tab.press_in("Take the index finger to Peace", "enter")
  tab.click("Take the middle finger to Good Luck")
  expect standing(tab) == "Good Luck, depth 2, 2 dives taken"
}

test "a double click on a little hand dives into it once" {
  tab = open_game()

  // This is where the little finger's Promise is drawn.
  tab.point_at(css(".stage"), 115.0, -52.0)
  tab.double_click(css(".stage"))
  expect whereabouts(tab) == "Promise Schoolyard · depth 1"
}

test "with reduced motion, an unhurried double click is one dive, and a button's is two" {
  set_time_limit(120s)
  tab = open_game()
  tab.set_reduced_motion(true)
  three = number_spot(tab, 3)
  click_twice(tab, three, :mouse, apart: 400ms)
  expect standing(tab) == "High Five, depth 1, 1 dive taken"
  wait(1s)
  click_at(tab, three, :mouse)
  expect standing(tab) == "High Five, depth 2, 2 dives taken"
  click_twice(tab, spot_of(tab, css(".tile[data-finger=middle]")), :mouse, apart: 120ms)
  expect standing(tab) == "High Five, depth 4, 4 dives taken"
}

// High Five grows itself on its middle finger, so each click here is on a 3.
test "two clicks on the hand are one dive within half a second, and two dives after that" {
  set_time_limit(240s)
  (width, height, pointer) = each((1280, 800, Pointer.mouse), (320, 568, :finger))
  tab = open_game(screen: (width, height), pointer: pointer)
  is_motion_reduced = each(true, false)
  tab.set_reduced_motion(is_motion_reduced)
  tab.set_frame_rate(20)

  // Until the camera has landed, no click dives.
  too_long = if is_motion_reduced { 520ms } else { 1s }
  for (pause, dives) in [(0ms, 1), (150ms, 1), (350ms, 1), (499ms, 1), (too_long, 2)] {
    before = saved_game(tab)
    three = number_spot(tab, 3)
    click_at(tab, three, pointer)
    wait(pause)
    click_at(tab, three + Point(3.0, -2.0), pointer)
    expect saved_game(tab).trail == before.trail + List.filled(dives, Finger.middle)
    wait(1s)
  }
}

test "a second click 20 pixels away is a double click, and one 30 pixels away is a dive" {
  set_time_limit(120s)
  (apart, outcome) =
    each((20.0, "High Five, depth 1, 1 dive taken"), (30.0, "High Five, depth 2, 2 dives taken"))
  tab = open_game()
  tab.set_reduced_motion(true)
  tab.set_frame_rate(20)
  three = number_spot(tab, 3)
  click_at(tab, three, :mouse)
  wait(150ms)
  click_at(tab, three - Point(0.0, apart), :mouse)
  expect standing(tab) == outcome
}

test "a quick click on another number is a dive of its own, and a third at one spot isn't" {
  set_time_limit(120s)
  pointer = each(Pointer.all)
  tab = open_game(screen: (320, 568), pointer: pointer)
  tab.set_reduced_motion(true)
  tab.set_frame_rate(20)
  (three, four) = (number_spot(tab, 3), number_spot(tab, 4))
  for spot in [three, three, three, four] {
    click_at(tab, spot, pointer)
    wait(150ms)
  }

  expect saved_game(tab).trail == [:middle, :ring]
}

test "the five buttons dive at every press, however fast" {
  set_time_limit(120s)
  pointer = each(Pointer.all)
  tab = open_game(screen: (390, 844), pointer: pointer)
  for finger in Finger.all {
    button = spot_of(tab, css(".tile[data-finger={finger.name}]"))
    click_twice(tab, button, pointer, apart: 50ms)
  }

  expect saved_game(tab).trail == Finger.all.flat_map(finger => [finger, finger])
}
