import json
import test_tabs { BrowserTab, css, role, wait }
import ./atlas { Atlas }
import ./first_hunts { maze_1_hiding }
import ./helpers {
  go_to_maze, keys_to_beat_par, let_camera_land, maze_rows, maze_shown, open_game, picks,
  press_keys, save_at, saved_game, start_over, store_save, stored_save, take_fingers, whereabouts,
}
import ./maze { Finger, Passage }
import ./mazes { original }
import ./treasures { Hiding }

with test_tabs

const to_thimble: List<Finger> = [:index, :middle, :little]
const on_to_puppet: List<Finger> = [:middle, :ring, :thumb, :thumb, :ring]
const on_to_ring: List<Finger> = [:thumb, :middle, :index, :thumb, :index, :ring]

fn errand(tab: BrowserTab) -> List<Text> { tab.texts(css(".errand h2, .errand p")) }

test "the card gives a clue, and counts the dives to the treasure" {
  tab = open_game()
  expect errand(tab) == [
    "Find the thimble",
    "Look for Good Luck. The hand on its little finger is wearing it.",
    "3 dives away",
  ]
  expect tab.attribute(css(".rebus > :first-child use"), "href") == "#pose-good_luck"
  expect tab.texts(css(".rebus .bead")) == ["5"]
  expect tab.count(css(".rebus [href='#pose-peace'] + [href='#trinket-thimble']")) == 1

  take_fingers(tab, [:little])
  expect errand(tab)[2] == "4 dives away"
  tab.click("Zoom out")
  take_fingers(tab, [:index, :middle])
  expect errand(tab)[2] == "1 dive away"
  expect tab.texts(css(".score")) == ["3 dives taken · par 14"]
}

test "a treasure is worn where the clue says, and glints until it's found" {
  tab = open_game()
  take_fingers(tab, [:index, :middle])
  let_camera_land()
  wearer = css(".hand[data-depth='3']:has([href='#trinket-thimble']):has(.glint)")
  expect tab.attribute(wearer, "data-finger") == "little"
  expect tab.count(css(".shelf .found")) == 0

  take_fingers(tab, [:little])
  expect tab.is_visible("You found the thimble!") and tab.count(wearer) == 0
  expect tab.name_of(css(".shelf .found")) == "The thimble is found"
  expect errand(tab)[0] == "Find the puppet"
}

test "the keyboard can ask what's on the shelf" {
  tab = open_game()
  tab.focus("High Five, at depth 0")
  tab.press("tab")
  wait(1s)
  expect tab.texts(role(:tooltip)) == ["Hunt the thimble"]
}

test "the puppet and the ring are worn where their clues say" {
  (treasure, way) =
    each(("puppet", to_thimble + on_to_puppet), ("ring", to_thimble + on_to_puppet + on_to_ring))
  tab = open_game(save: save_at(way[..way.size - 1]))
  wearer =
    css(".hand[data-depth='{way.size}']:has([href='#trinket-{treasure}']):not(:has(~ .mist))")
  expect tab.attribute(wearer, "data-finger") == "ring"
}

test "past a one-way passage, only what can be reached is requested" {
  tab = open_game()
  take_fingers(tab, [:little, :index, :little])
  expect errand(tab)[0] == "Find the ring"
  expect errand(tab)[2] == "3 dives away No way to the thimble or puppet here."

  take_fingers(tab, [:index, :index, :ring])
  expect errand(tab)[0] == "Nothing left down here"
  tab.click("Zoom out 4 hands to Okay")
  expect errand(tab)[0] == "Find the thimble" and errand(tab)[2] == "4 dives away"
}

test "the card's way out is to the nearest hand that has a request, however far that is" {
  trail =
    List.filled(200, Finger.middle) + [:little, :index, :little] + List.filled(300, Finger.ring)
  tab = open_game(save: save_at(trail))
  take_fingers(tab, [:index, :index, :ring])
  tab.click("Zoom out 304 hands to Okay")
  expect whereabouts(tab) == "Okay Schoolyard · depth 202" and errand(tab)[0] == "Find the thimble"
}

test "a hunt is won with all three, and another starts from the top" {
  tab = open_game()
  first_clue = errand(tab)[1]
  take_fingers(tab, to_thimble + on_to_puppet + on_to_ring + [:thumb])
  expect errand(tab)
    == ["You found all three!", "Right on par. You know it like the back of your hand."]

  tally = tab.texts(css(".tally"))
  tab.click("Hide them again")
  expect tab.texts(css(".tally")) == tally and tab.texts(css(".score"))[0].starts_with("0 dives")
  expect errand(tab)[1] != first_clue
  expect errand(tab)[0] == "Find the thimble" and tab.count(css(".shelf .found")) == 0
  expect whereabouts(tab) == "High Five Schoolyard · depth 0"
}

test "a tab that missed the start of a new hunt doesn't erase it" {
  tab = open_game()
  take_fingers(tab, to_thimble + on_to_puppet + on_to_ring)
  var elsewhere = saved_game(tab)
  elsewhere.hunt_again(maze_1_hiding)
  for finger in to_thimble { elsewhere.dive(original, finger) }
  store_save(tab, json.encode(elsewhere), is_heard: false)

  tab.click("Hide them again")
  expect saved_game(tab) == elsewhere and errand(tab)[0] == "Find the puppet"
}

test "detours count against par" {
  tab = open_game()
  take_fingers(tab, [:middle, :middle])
  take_fingers(tab, to_thimble + on_to_puppet + on_to_ring)
  expect errand(tab)[1] == "2 over par. Your notebook will come in handy next time."
}

test "a shortest way makes par, even if another would have passed a second treasure" {
  hiding = Hiding {
    thimble: Passage { from: :waiter, finger: :little },
    puppet: Passage { from: :vulcan, finger: :little },
    ring: Passage { from: :okay, finger: :thumb },
  }

  tab = open_game(save: json.encode(game.Game(hiding)))

  // Okay's thumb and middle finger both lead toward the puppet, and she takes the middle one.
  ways: List<List<Finger>> = [
    [:little, :index, :little, :index, :index, :little],
    [:middle, :middle, :middle, :ring, :thumb, :thumb, :middle, :little],
    [:thumb, :middle, :little, :index, :thumb],
  ]
  for way in ways {
    if dives_away(tab) is none { tab.click(css(".errand button")) }
    expect dives_away(tab) == way.size
    take_fingers(tab, way)
  }

  expect errand(tab)[1] == "Right on par. You know it like the back of your hand."
}

test "a hunt can be won by the card alone, wherever the treasures are hidden" {
  set_time_limit(120s)
  hiding = treasures.hide(each(0..3))
  tab = open_game(save: json.encode(game.Game(hiding)))
  for _ in 0..30 {
    if errand(tab)[0] == "You found all three!" { break }
    if errand(tab)[0] == "Nothing left down here" { tab.click(css(".errand button")) }
    get_warmer(tab)
  }

  expect tab.count(css(".shelf .found")) == 3
}

fn dives_away(tab: BrowserTab) -> Int? { (try tab.texts(css("mark")).first()).cut(' ').0.to_int() }

// Tries each finger until one finds a treasure, or comes a dive nearer to the same one.
fn get_warmer(tab: BrowserTab) {
  (title, found) = (errand(tab)[0], tab.count(css(".shelf .found")))
  distance = dives_away(tab) else panic("nothing is requested")
  for finger in Finger.all {
    take_fingers(tab, [finger])
    if tab.count(css(".shelf .found")) > found { return }
    if errand(tab)[0] == title and dives_away(tab) == distance - 1 { return }
    tab.click("Zoom out")
  }

  panic("no finger leads toward the requested treasure")
}

test "Next maze opens the lowest with an empty notebook, and leaves the won hunt as it is" {
  set_time_limit(120s)
  tab = open_game()
  go_to_maze(tab, 2)
  tab.press("1")
  for number in [3, 1] { go_to_maze(tab, number) }
  expect not tab.is_visible("Next maze")
  press_keys(tab, keys_to_beat_par)
  tab.click("Next maze")
  expect maze_shown(tab) == "Maze 3"
  go_to_maze(tab, 1)
  expect whereabouts(tab) == "Four Tea Party · depth 10"
    and errand(tab)[0] == "You found all three!"
}

test "Next maze is absent once every maze has a noted passage" {
  set_time_limit(120s)
  var won = game.Game(maze_1_hiding)
  for finger in to_thimble + on_to_puppet + on_to_ring { won.dive(original, finger) }
  var played = Atlas(won)
  for number in 2..=998 {
    played.keep(mazes.numbered(number), played.progress_in(original))
  }

  tab = open_game(save: json.encode(played))
  tab.click("Next maze")
  expect maze_shown(tab) == "Maze 999"
  tab.press("1")
  go_to_maze(tab, 1)
  expect tab.texts(css(".errand button")) == ["Hide them again"]
}

fn request_shown(tab: BrowserTab) -> Text { tab.texts(css(".errand h2, mark")).join(", ") }
fn crossed(tab: BrowserTab) -> List<Text> { tab.texts(css(".spot:has(.cross) .name")) }

test "a pick moves the card and the cross for nothing, until it's replaced or cleared" {
  tab = open_game()
  tab.click("Hunt the ring")
  expect errand(tab) == [
    "Find the ring",
    "Look for Waiter. The hand on its ring finger is wearing it.",
    "6 dives away",
  ]
  expect tab.attribute(css(".rebus > :first-child use"), "href") == "#pose-waiter"
  expect tab.count(css(".rebus [href='#pose-four'] + [href='#trinket-ring']")) == 1
  expect crossed(tab) == ["Waiter"] and picks(tab) == ["ring"]
  expect tab.texts(css(".score, .tally"))
    == ["0 dives taken · par 14", "1 of 18 poses · 0 of 90 passages"]

  tab.click("Hunt the puppet")
  expect errand(tab)[1..]
    == ["Look for Shaka. The hand on its ring finger is wearing it.", "6 dives away"]
  expect crossed(tab) == ["Shaka"] and picks(tab) == ["puppet"]

  tab.click("Hunt the puppet")
  expect request_shown(tab) == "Find the thimble, 3 dives away" and picks(tab).is_empty()
  expect tab.attribute("Hunt the puppet", "aria-pressed") == "false"
}

test "picking Maze 7's ring first wins three under par" {
  set_time_limit(120s)
  tab = open_game()
  go_to_maze(tab, 7)
  expect request_shown(tab) == "Find the thimble, 5 dives away"
  tab.click("Hunt the ring")
  expect errand(tab)[1..]
    == ["Look for Promise. The hand on its little finger is wearing it.", "2 dives away"]

  // The button goes while it has the focus, and the keys have to go on working.
  press_keys(tab, "15")
  expect request_shown(tab) == "Find the thimble, 4 dives away" and picks(tab).is_empty()
  expect not tab.is_visible("Hunt the ring")
  if each(false, true) {
    before = (tab.texts(css("main")), stored_save(tab))
    tab.click("The ring is found")
    expect (tab.texts(css("main")), stored_save(tab)) == before
  }

  press_keys(tab, "1222515")
  expect errand(tab)[0] == "You found all three!"
  expect tab.texts(css(".score")) == ["9 dives taken · par 12"]
  row = "Maze 7 · 9 of 90 passages · 1 hunt won · best 3 under par"
  expect maze_rows(tab) == [row]

  tab.click("Hide them again")
  expect picks(tab).is_empty()
  for name in ["thimble", "puppet", "ring"] {
    tab.click("Hunt the {name}")
    expect errand(tab)[0] == "Find the {name}" and picks(tab) == [name]
  }

  expect maze_rows(tab) == [row]
}

test "a pick outlasts another find, zooming out and a reload" {
  tab = open_game()
  tab.click("Hunt the ring")
  press_keys(tab, "235")
  expect tab.name_of(css(".shelf .found")) == "The thimble is found"
  expect request_shown(tab) == "Find the ring, 7 dives away"
  tab.press("backspace")
  for _ in 0..2 {
    expect whereabouts(tab).starts_with("Good Luck") and picks(tab) == ["ring"]
    expect request_shown(tab) == "Find the ring, 8 dives away"
    tab.reload()
  }

  tab.press("0")
  expect request_shown(tab) == "Find the ring, 6 dives away"
  expect tab.texts(css(".score")) == ["3 dives taken · par 14"]
}

test "a pick that's out of reach stays marked, and is only asked for once it can be reached" {
  tab = open_game()
  tab.click("Hunt the puppet")
  press_keys(tab, "525")
  expect errand(tab)[0] == "Find the ring" and crossed(tab) == ["Waiter"]
  expect errand(tab)[2] == "3 dives away No way to the thimble or puppet here."
  expect picks(tab) == ["puppet"]

  press_keys(tab, "224")
  expect errand(tab)[0] == "Nothing left down here" and picks(tab) == ["puppet"]
  tab.click("Zoom out 4 hands to Okay")
  expect request_shown(tab) == "Find the puppet, 7 dives away"
}

test "the card says that there's no way to a pick, even one that it would have asked for later" {
  tab = open_game()
  go_to_maze(tab, 7)
  tab.click("Hunt the ring")
  press_keys(tab, "1122")
  expect errand(tab)[0] == "Find the thimble"
  expect errand(tab)[2] == "1 dive away No way to the ring here."
}

test "each maze keeps its own pick, and Start over clears just one" {
  set_time_limit(120s)
  tab = open_game()
  tab.click("Hunt the puppet")
  go_to_maze(tab, 7)
  expect request_shown(tab) == "Find the thimble, 5 dives away" and picks(tab).is_empty()
  tab.click("Hunt the ring")
  go_to_maze(tab, 1)
  expect request_shown(tab) == "Find the puppet, 6 dives away"
  go_to_maze(tab, 7)
  expect request_shown(tab) == "Find the ring, 2 dives away"

  start_over(tab)
  expect errand(tab)[0] == "Find the thimble" and picks(tab).is_empty()
  go_to_maze(tab, 1)
  expect errand(tab)[0] == "Find the puppet"
}

test "a pick alone doesn't begin a maze, so Next maze opens it with the pick still there" {
  tab = open_game()
  go_to_maze(tab, 2)
  tab.click("Hunt the ring")
  go_to_maze(tab, 1)
  expect maze_rows(tab) == ["Maze 1 · 0 of 90 passages"]

  press_keys(tab, keys_to_beat_par)
  tab.click("Next maze")
  expect maze_shown(tab) == "Maze 2" and picks(tab) == ["ring"]
  expect errand(tab) == [
    "Find the ring",
    "Look for Love You. The hand on its little finger is wearing it.",
    "7 dives away",
  ]
  expect tab.texts(css(".score")) == ["0 dives taken · par 14"]
}

test "the keyboard picks for both tabs, and its keys still dive" {
  (first, second) = (open_game(), open_game())
  ring = role(:button, "Hunt the ring")
  for _ in 0..20 {
    if not first.is_focused(ring) { first.press("tab") }
  }

  first.press(each("enter", "space"))
  expect first.is_focused(ring)
  for tab in [first, second] {
    expect errand(tab)[0] == "Find the ring" and picks(tab) == ["ring"]
  }

  press_keys(first, "41")
  for tab in [first, second] {
    expect whereabouts(tab) == "Promise Schoolyard · depth 2"
    expect request_shown(tab) == "Find the ring, 5 dives away"
  }
}

test "a tap picks, and another clears" {
  tab = open_game(screen: (360, 740), pointer: :finger, has_sound: true)
  tab.tap("Hunt the ring")
  expect errand(tab)[0] == "Find the ring" and picks(tab) == ["ring"]
  card = tab.bounding_box(css(".quest"))
  expect card.y + card.height <= 740.0
  tab.tap("Hunt the ring")
  expect errand(tab)[0] == "Find the thimble" and picks(tab).is_empty()
}

test "a tab that missed a find can't pick that treasure, or undo the find" {
  tab = open_game()
  var elsewhere = game.Game(maze_1_hiding)
  elsewhere.toggle_pick(:ring)
  for finger in to_thimble { elsewhere.dive(original, finger) }
  store_save(tab, json.encode(Atlas(elsewhere)), is_heard: false)

  tab.click("Hunt the thimble")
  expect saved_game(tab) == elsewhere and errand(tab)[0] == "Find the ring"
}
