import json
import test_tabs { BrowserTab, TabStorageArea, css, wait }
import ./first_hunts { first_hunt }
import ./helpers {
  go_to_maze, keys_to_par, maze_rows, maze_shown, open_game, picks, press_keys, save_in_maze,
  saved_game, start_over, store_save, stored_save, take_fingers, whereabouts,
}
import ./maze { Finger }
import ./mazes { original }

with test_tabs

test "two tabs play one game, and neither loses the other's moves" {
  (first, second) = (open_game(), open_game())
  take_fingers(first, [:index])
  take_fingers(second, [:middle])
  take_fingers(first, [:ring])
  expect [first, second].all(tab => whereabouts(tab) == "Horns Rock Show · depth 3")
}

test "the game goes on when it can't be saved" {
  tab = open_game()
  tab.set_storage_full(true)
  take_fingers(tab, [:index, :middle])
  expect whereabouts(tab) == "Good Luck Schoolyard · depth 2"
}

// The first version of the page wrote this, apart from the line breaks.
const old_save = `{"trail":["index","middle","little","middle","ring","middle","thumb"],`
  + `"notebook":[{"from":"high_five","finger":"index"},{"from":"peace","finger":"middle"},`
  + `{"from":"good_luck","finger":"little"},{"from":"good_luck","finger":"ring"},`
  + `{"from":"horns","finger":"middle"},{"from":"fist","finger":"thumb"}],`
  + `"hiding":{"thimble":{"from":"good_luck","finger":"little"},`
  + `"puppet":{"from":"shaka","finger":"ring"},"ring":{"from":"waiter","finger":"ring"}},`
  + `"found":["thimble"],"dives":7}`

test "an old save opens at the same hand, with the same map and hunt" {
  tab = if each(true, false) {
    open_game(save: old_save)
  } else {
    open_game(earlier_save: old_save)
  }

  expect whereabouts(tab) == "Horns Rock Show · depth 7"
  expect tab.texts(css(".notebook li")) == [
    "High Five to Peace, by the index finger",
    "Peace to Good Luck, by the middle finger",
    "Good Luck to Peace, by the little finger",
    "Good Luck to Horns, by the ring finger, one way",
    "Horns to Fist, by the middle finger",
    "Fist to Horns, by the thumb",
  ]
  expect tab.texts(css(".errand h2, mark, .score"))
    == ["Find the puppet", "3 dives away", "7 dives taken · par 14"]
}

// The last version that had no picks wrote this, apart from the line breaks.
const save_before_picks = `{"current":1,"mazes":[[1,{"game":{"trail":["index","middle","little"],`
  + `"notebook":[{"from":"high_five","finger":"index"},{"from":"peace","finger":"middle"},`
  + `{"from":"good_luck","finger":"little"}],`
  + `"hiding":{"thimble":{"from":"good_luck","finger":"little"},`
  + `"puppet":{"from":"shaka","finger":"ring"},"ring":{"from":"waiter","finger":"ring"}},`
  + `"found":["thimble"],"dives":3}}]]}`

test "a save from before picks opens with none, and she can pick there" {
  tab = open_game(save: save_before_picks)
  expect notices(tab).is_empty() and picks(tab).is_empty()
  expect tab.texts(css(".errand h2, mark")) == ["Find the puppet", "5 dives away"]
  tab.click("Hunt the ring")
  expect tab.texts(css(".errand h2, mark")) == ["Find the ring", "7 dives away"]
}

test "a game goes on from where an earlier version saved it, and never slips back there" {
  tab = open_game(earlier_save: old_save)
  take_fingers(tab, [:thumb])
  tab.reload()
  expect whereabouts(tab) == "Love You Rock Show · depth 8" and saved_game(tab).notebook.size == 7

  // Once it's erased, even a damaged save doesn't bring it back.
  start_over(tab)
  store_save(tab, "damaged")
  tab.reload()
  expect tab.texts(css(".tally")) == ["1 of 18 poses · 0 of 90 passages"]
}

test "a save that breaks a rule is set aside, and a new game starts" {
  (good, bad) = each(
    (`"found":["thimble"]`, `"found":["thimble","thimble"]`),
    (`{"from":"fist","finger":"thumb"}`, `{"from":"horns","finger":"middle"}`),
    (`"from":"waiter"`, `"from":"shaka"`),
    (`"dives":7`, `"dives":7,"pick":"thimble"`),
  )
  tab = open_game(save: old_save.replace(good, bad))
  take_fingers(tab, [:ring])
  expect whereabouts(tab) == "Point Schoolyard · depth 1"
  expect tab.stored(:unsent, "game.unread") == old_save.replace(good, bad)
}

const new_game_notice = "Your saved game couldn't be read, so a new one has started."
const older_game_notice = "Your saved game couldn't be read, so an older one has been opened."
const thimble_found_twice = old_save.replace(`["thimble"]`, `["thimble","thimble"]`)

// This only finds a notice that's in a live region, where a screen reader announces it.
fn notices(tab: BrowserTab) -> List<Text> { tab.texts(css("[aria-live] [data-kind=warning] span")) }

test "she's told that a new game has started, until a good one is saved and opened" {
  tab = open_game(save: each("damaged", `{"trail":["toe"]}`, thimble_found_twice))
  expect whereabouts(tab) == "High Five Schoolyard · depth 0" and notices(tab) == [new_game_notice]
  tab.press("2")
  expect whereabouts(tab) == "Peace Schoolyard · depth 1" and notices(tab) == [new_game_notice]
  tab.reload()
  expect whereabouts(tab) == "Peace Schoolyard · depth 1" and notices(tab).is_empty()
}

test "she's told that an older game has opened, and dismissing that changes nothing" {
  var older = Game(maze_1_hiding)
  for finger in [Finger.index, :middle] { older.dive(original, finger) }
  tab = open_game(save: "damaged", earlier_save: json.encode(older))
  expect whereabouts(tab) == "Good Luck Schoolyard · depth 2"
  expect notices(tab) == [older_game_notice]

  shown = tab.texts(css(".world, .quest, .notebook"))
  tab.click("Dismiss")
  expect notices(tab).is_empty() and tab.texts(css(".world, .quest, .notebook")) == shown
  expect stored_save(tab) == "damaged"
  expect tab.stored(:local, "game") == json.encode(older)
  tab.press("4")
  expect whereabouts(tab) == "Horns Rock Show · depth 3" and notices(tab).is_empty()
}

test "changing mazes saves a good game, and leaves the one notice until a reload" {
  tab = open_game(save: "damaged")
  expect notices(tab) == [new_game_notice]
  go_to_maze(tab, 7)
  expect notices(tab) == [new_game_notice]
  expect tab.texts(css(".score")) == ["0 dives taken · par 12"]
  tab.reload()
  expect maze_shown(tab) == "Maze 7" and notices(tab).is_empty()
  expect maze_rows(tab) == ["Maze 7 · 0 of 90 passages"]
}

type Save = missing | good | damaged | breaks_a_rule

table text_of(save: Save) -> Text? {
  :missing       => none
  :good          => old_save
  :damaged       => "damaged"
  :breaks_a_rule => thimble_found_twice
}

test "whatever the two saves hold, she's told just when the latest can't be read" {
  set_time_limit(120s)
  (newer, earlier) = (each(Save.all), each(Save.all))
  tab = open_game(save: text_of(newer), earlier_save: text_of(earlier))
  latest = if newer == :missing { earlier } else { newer }
  if latest is :missing | :good {
    expect notices(tab).is_empty()
  } else if earlier == :good {
    expect notices(tab) == [older_game_notice] and whereabouts(tab).ends_with("depth 7")
  } else {
    expect notices(tab) == [new_game_notice] and whereabouts(tab).ends_with("depth 0")
  }

  tab.press("2")
  tab.reload()
  expect notices(tab).is_empty()
}

test "she's told of a save that's empty, cut short or not a game" {
  tab = open_game(save: each("", old_save.first_bytes(99), "null", "[]"))
  expect notices(tab) == [new_game_notice]
}

test "Start over brings no notice, and leaves no older game to speak of" {
  set_time_limit(120s)
  tab = open_game(earlier_save: text_of(each(Save.all)))
  start_over(tab)
  tab.reload()
  expect notices(tab).is_empty()
  store_save(tab, "damaged")
  tab.reload()
  expect notices(tab) == [new_game_notice]
}

test "a save that's damaged during play loses nothing, and the next move mends it" {
  tab = open_game()
  area = each(TabStorageArea.local, :unsent)
  tab.store(area, "game", old_save)
  tab.store(area, "game", "damaged", is_heard: each(true, false))
  tab.press("1")
  expect notices(tab).is_empty()
  tab.reload()
  expect whereabouts(tab) == "Love You Rock Show · depth 8" and notices(tab).is_empty()
}

test "an open tab doesn't set aside a save that it never read without telling her" {
  is_heard = each(true, false)
  tab = open_game()
  store_save(tab, "damaged", is_heard: is_heard)
  if is_heard { expect notices(tab) == [new_game_notice] }
  tab.press("2")
  expect whereabouts(tab) == "Peace Schoolyard · depth 1" and notices(tab) == [new_game_notice]
  expect tab.stored(:unsent, "game.unread") == "damaged"
}

test "one notice lasts through a whole hunt and an hour, whether or not her moves can be saved" {
  set_time_limit(120s)
  tab = open_game(save: "damaged")
  tab.set_storage_full(each(false, true))
  press_keys(tab, keys_to_par)
  wait(1h)
  expect tab.is_visible("You found all three!") and notices(tab) == [new_game_notice]
}

test "a save whose current maze is out of range opens a new game in Maze 1, with the notice" {
  tab = open_game(save: save_in_maze(each(1000, 0)))
  expect notices(tab) == [new_game_notice]
  tab.click("Take the index finger to Peace")
  expect tab.texts(css(".score")) == ["1 dive taken · par 14"]
}

test "a save in another maze opens there, and Start over there spares an earlier version's game" {
  tab = open_game(save: save_in_maze(999), earlier_save: old_save)
  last = mazes.numbered(999)
  expect notices(tab).is_empty()
  expect tab.texts(css(".fingers .name"))
    == Finger.all.map(it => Text(last.next(:high_five, it).label))
  tab.press("1")
  start_over(tab)
  expect saved_game(tab) == Game(first_hunt(last))
  expect tab.stored(:local, "game") == old_save
}
