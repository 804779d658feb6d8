import json
import test_tabs { BrowserTab, css, open_tab, role }
import ./first_hunts { maze_1_hiding }
import ./game { Game }
import ./helpers {
  ask_to_start_over, go_to_maze, keys_to_beat_par, keys_to_par, maze_rows, maze_shown, open_chooser,
  open_game, press_keys, saved_game, standing, start_over, stored_save, whereabouts,
}
import ./maze { Finger }
import ./mazes

with test_tabs

test parse_number {
  "1"                            => 1
  "999"                          => 999
  " 007 "                        => 7
  "0000000000000000000000000042" => 42
  "000"                          => none
  "1 2"                          => none
  "1_0"                          => none
  "0x10"                         => none
  "٣"                            => none
}

fn follow_the_card(tab: BrowserTab, number: MazeNumber) {
  while not tab.is_visible("You found all three!") {
    match saved_game(tab).request(mazes.numbered(number)) {
      some(request) => press_keys(tab, request.route.map(it => "{it.number()}").join(""))
      none => tab.click(css(".errand button"))
    }
  }
}

test "a new maze starts afresh, and she comes back to just what she left" {
  set_time_limit(120s)
  tab = open_game()
  press_keys(tab, "235")
  open_chooser(tab)

  // In the dialog, these keys are no dives.
  press_keys(tab, "235")
  tab.type("Maze number", "235")
  tab.press("enter")
  expect whereabouts(tab) == "High Five Schoolyard · depth 0" and tab.count(css(".found")) == 0
  expect tab.texts(css(".score"))[0].starts_with("0 dives taken")
  expect tab.texts(css(".tally")) == ["1 of 18 poses · 0 of 90 passages"]

  tab.press("1")
  tab.reload()
  expect maze_shown(tab) == "Maze 235" and whereabouts(tab).ends_with("depth 1")
  expect maze_rows(tab) == ["Maze 1 · 3 of 90 passages", "Maze 235 · 1 of 90 passages"]

  open_chooser(tab)
  expect tab.texts(css(".chooser [aria-current=true]")) == ["Maze 235 · 1 of 90 passages"]
  tab.click("Maze 1 · 3 of 90 passages")
  expect whereabouts(tab) == "Peace Schoolyard · depth 3"
  expect tab.name_of(css(".shelf .found")) == "The thimble is found"
  expect tab.texts(css(".errand h2, mark, .score"))
    == ["Find the puppet", "5 dives away", "3 dives taken · par 14"]

  // The numbers only show when the camera is at rest, so it has cut straight here.
  expect tab.count(css(".signpost")) == 5
  for pose in ["Good Luck", "Peace", "High Five"] {
    tab.press("backspace")
    expect whereabouts(tab).starts_with(pose)
  }
}

test "anything but a maze's number is refused, and changes nothing" {
  set_time_limit(120s)
  tab = open_game()
  open_chooser(tab)
  for typed in ["0", "1000", "-3", "+3", "2.5", "1e2", "seven", "99999999999999999999", ""] {
    tab.type("Maze number", typed)
    expect not tab.is_visible("Pick a maze from 1 to 999.")
    tab.click("Go")
    expect tab.texts(css("dialog [role=alert]")) == ["Pick a maze from 1 to 999."]
    expect maze_shown(tab) == "Maze 1" and stored_save(tab) is none
  }

  tab.type("Maze number", " 007 ")
  tab.click("Go")
  expect maze_shown(tab) == "Maze 7" and not tab.is_visible(role(:dialog))
  go_to_maze(tab, 999)
  expect maze_rows(tab) == ["Maze 999 · 0 of 90 passages"]

  before = (tab.screen(), stored_save(tab))
  go_to_maze(tab, 999)
  expect (tab.screen(), stored_save(tab)) == before
}

test "a win counts once, and a worse one leaves the best alone" {
  set_time_limit(120s)
  row = "Maze 1 · 12 of 90 passages · 1 hunt won · best 2 under par"
  tab = open_game()
  press_keys(tab, keys_to_beat_par)
  expect maze_rows(tab) == [row]
  press_keys(tab, "⌫4")
  tab.reload()
  expect maze_rows(tab) == [row]
  tab.click("Hide them again")
  expect maze_rows(tab) == [row]

  press_keys(tab, "3333333333")
  follow_the_card(tab, 1)
  expect tab.has_text(css(".errand"), "over par")
  expect maze_rows(tab)[0].ends_with(" · 2 hunts won · best 2 under par")
}

test "in Maze 500, following the card back from a dead end is a win on par" {
  set_time_limit(120s)
  tab = open_game()
  go_to_maze(tab, 500)
  expect tab.texts(css(".errand h2, mark, .score"))
    == ["Find the thimble", "5 dives away", "0 dives taken · par 12"]

  press_keys(tab, "43214")
  expect standing(tab) == "Beckon, depth 5, 5 dives taken"
  expect tab.texts(css(".errand h2")) == ["Nothing left down here"]
  tab.click("Zoom out 4 hands to Peace")
  expect tab.texts(css(".errand h2, mark")) == ["Find the puppet", "2 dives away"]

  press_keys(tab, "1231214")
  expect standing(tab) == "Fist, depth 8, 12 dives taken"
  expect tab.texts(css(".errand p, .score"))
    == ["Right on par. You know it like the back of your hand.", "12 dives taken · par 12"]
  expect maze_rows(tab) == ["Maze 500 · 12 of 90 passages · 1 hunt won · best on par"]
}

test "a dive after a win is noted, and changes no score" {
  tab = open_game()
  press_keys(tab, keys_to_beat_par)
  expect tab.texts(css(".errand p, .tally"))
    == ["2 under par. That's sleight of hand.", "10 of 18 poses · 12 of 90 passages"]

  tab.press("3")
  expect standing(tab) == "Four, depth 11, 12 dives taken"
  expect tab.texts(css(".errand p, .score"))
    == ["2 under par. That's sleight of hand.", "12 dives taken · par 14"]
  expect maze_rows(tab) == ["Maze 1 · 13 of 90 passages · 1 hunt won · best 2 under par"]
}

test "Start over erases one maze and its record, and brings back its first hunt" {
  set_time_limit(120s)
  tab = open_game()
  press_keys(tab, keys_to_beat_par)
  go_to_maze(tab, 7)
  follow_the_card(tab, 7)
  tab.click("Hide them again")
  tab.press("1")
  ask_to_start_over(tab)
  expect tab.is_visible("Erase your notebook for Maze 7?")
  tab.click("Erase")
  expect maze_rows(tab)
    == ["Maze 1 · 12 of 90 passages · 1 hunt won · best 2 under par", "Maze 7 · 0 of 90 passages"]

  friend = open_tab("/", browser: "friend")
  go_to_maze(friend, 7)
  expect maze_rows(friend).size == 1 and tab.texts(css(".quest")) == friend.texts(css(".quest"))
}

test "a yes erases the maze that was asked about, even if another tab has left it" {
  set_time_limit(120s)
  (first, second) = (open_game(), open_game())
  first.press("2")
  go_to_maze(first, 7)
  first.press("1")
  ask_to_start_over(first)
  go_to_maze(second, 1)
  first.click("Erase")
  expect maze_rows(first) == ["Maze 1 · 1 of 90 passages"]
}

test "an earlier version's won game is one win in Maze 1, whatever she does elsewhere" {
  set_time_limit(120s)
  var won = Game(maze_1_hiding)
  for key in keys_to_par.bytes { won.dive(mazes.original, Finger.all[key - '1']) }
  text = json.encode(won)
  tab = if each(true, false) { open_game(save: text) } else { open_game(earlier_save: text) }
  for _ in 0..2 {
    tab.reload()
    expect whereabouts(tab) == "Four Tea Party · depth 14" and tab.count(css(".toast")) == 0
    expect maze_rows(tab) == ["Maze 1 · 12 of 90 passages · 1 hunt won · best on par"]
    go_to_maze(tab, 2)
    start_over(tab)
    tab.reload()
    go_to_maze(tab, 1)
  }
}

test "she can change mazes and come back, even when nothing can be saved" {
  tab = open_game()
  tab.set_storage_full(true)
  tab.press("2")
  go_to_maze(tab, 5)
  expect maze_shown(tab) == "Maze 5"
  go_to_maze(tab, 1)
  expect whereabouts(tab) == "Peace Schoolyard · depth 1"
}
