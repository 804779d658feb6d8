// Steps and questions that the page tests share.
import json
import test_tabs { BoundingBox, BrowserTab, css, open_blank_tab, wait }
import ./atlas { Atlas }
import ./game { Game }
import ./geometry { Point }
import ./maze { Finger }
import ./mazes
import ./treasures { Treasure }

pub type Pointer = mouse | finger

// Opens the game in a new tab, on a touch screen if she plays with a finger. `earlier_save` goes
// where earlier versions kept theirs. With no `save`, it joins any game that the test has begun.
pub fn open_game(
  screen: (Int, Int)? = none,
  pointer: Pointer = :mouse,
  save: Str? = none,
  earlier_save: Str? = none,
  has_sound: Bool = false,
) -> BrowserTab {
  tab = open_blank_tab()
  if pointer == :finger { tab.add_touch_screen() }
  if earlier_save is some(text) { tab.store(:local, "game", text) }

  // Silence keeps a test quick, since sound needs a real browser, and so do few frames.
  if not has_sound { tab.store(:local, "sound", "false") }
  tab.visit("/")

  // Only a page that's open can find where its save goes.
  if save is some(text) {
    store_save(tab, text, is_heard: false)
    tab.reload()
  }

  if screen is some((width, height)) { tab.resize(width, height) }
  tab.set_frame_rate(10)
  tab
}

// Writes the save as another tab would. A tab that's frozen doesn't hear of that.
pub fn store_save(tab: BrowserTab, text: Str, is_heard: Bool = true) {
  tab.store(:unsent, "game", text, is_heard: is_heard)
}

pub fn stored_save(tab: BrowserTab) -> Text? { tab.stored(:unsent, "game") }

// A save at the end of this trail in Maze 1, which is far quicker than clicking down it.
pub fn save_at(trail: List<Finger>) -> Text {
  "\{\"trail\":{json.encode(trail)},\"hiding\":{json.encode(treasures.first_hiding)}\}"
}

// A save in which she has gone to this maze, and done nothing else.
pub fn save_in_maze(number: Int) -> Text { "\{\"current\":{number},\"mazes\":[]\}" }

// The game that's saved for the current maze.
pub fn saved_game(tab: BrowserTab) -> Game {
  text = stored_save(tab) else return Game()
  saved = atlas.read_save(text) else panic("the page saved a game that can't be read")
  saved.progress_in(mazes.numbered(saved.current)).game
}

pub fn press_keys(tab: BrowserTab, keys: Str) {
  for key in keys.chars { tab.press("{key}") }
}

pub fn take_fingers(tab: BrowserTab, fingers: [Finger]) {
  for finger in fingers { tab.click(css(".fingers [data-finger={finger.name}]")) }
}

pub fn middle_of(box: BoundingBox) -> Point {
  Point(box.x + box.width / 2.0, box.y + box.height / 2.0)
}

pub fn spot_of(tab: BrowserTab, target: Str) -> Point { middle_of(tab.bounding_box(target)) }

pub fn number_spot(tab: BrowserTab, number: Int) -> Point {
  spot_of(tab, css(".signpost [data-finger={Finger.all[number - 1].name}] circle"))
}

// Clicks or taps a point of the window, whatever is there.
pub fn click_at(tab: BrowserTab, spot: Point, pointer: Pointer) {
  front = if tab.count(css("dialog")) > 0 { css("dialog") } else { css("html") }
  box = tab.bounding_box(front)
  match pointer {
    :mouse => {
      tab.point_at(front, spot.x - box.x, spot.y - box.y)
      tab.pointer_down()
      tab.pointer_up()
    }
    :finger => {
      tab.finger_down(front, spot.x - box.x, spot.y - box.y)
      tab.finger_up()
    }
  }
}

pub fn let_camera_land() { wait(3s) }

pub fn whereabouts(tab: BrowserTab) -> Text { tab.texts(css(".whereabouts")).join("") }

// Her pose, her depth and her count of dives, as in "Peace, depth 1, 1 dive taken".
pub fn standing(tab: BrowserTab) -> Text {
  pose = tab.texts(css(".whereabouts strong"))[0]
  depth = whereabouts(tab).split_text(" · ")[1]
  "{pose}, {depth}, {tab.texts(css(".score"))[0].split_text(" · ")[0]}"
}

// The shelf's buttons that a screen reader calls pressed.
pub fn picks(tab: BrowserTab) -> List<Text> {
  names = Treasure.all.map(it => Text(it.name))
  names.filter(
    name => tab.count(css(".shelf [aria-label='Hunt the {name}'][aria-pressed=true]")) > 0
  )
}

// This wins Maze 1's first hunt in 12 dives, against a par of 14.
pub fn play_quick_win(tab: BrowserTab) {
  for key in "2 3 5 backspace 4 1 1 4 backspace 3 2 1 2 4".words() { tab.press(key) }
}

const maze_button = css(".notebook header button")

pub fn maze_shown(tab: BrowserTab) -> Text { tab.texts(maze_button).join("") }
pub fn open_chooser(tab: BrowserTab) { tab.click(maze_button) }

// These two use keys in the dialog, since a click there has a position, which takes Chromium.
pub fn go_to_maze(tab: BrowserTab, number: Int) {
  open_chooser(tab)
  tab.type("Maze number", "{number}")
  tab.press("enter")
}

pub fn maze_rows(tab: BrowserTab) -> List<Text> {
  open_chooser(tab)
  rows = tab.texts(css(".chooser li"))
  tab.press("escape")
  rows
}
