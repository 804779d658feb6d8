// Steps and questions that the page tests share.
import json
import test_tabs { BoundingBox, BrowserTab, css, open_blank_tab, wait }
import ./atlas { Atlas }
import ./first_hunts { maze_1_hiding }
import ./game { Game }
import ./geometry { Placement, Point }
import ./maze { Finger }
import ./mazes
import ./scene { stage_radius }
import ./treasures { Treasure }

pub type Pointer = mouse | finger

// Opens the game in a new tab, on a touch screen if she plays with a finger. `earlier_save` goes
// where earlier versions kept theirs. With no `save`, it joins any game that the test has begun.
pub fn open_game(
  screen: (Int, Int)? = none,
  pointer: Pointer = :mouse,
  save: Str? = none,
  earlier_save: Str? = none,
  has_sound: Bool = false,
) -> BrowserTab {
  tab = open_blank_tab()
  if pointer == :finger { tab.add_touch_screen() }
  if earlier_save is some(text) { tab.store(:local, "game", text) }

  // Silence keeps a test quick, since sound needs a real browser, and so do few frames.
  if not has_sound { tab.store(:local, "sound", "false") }
  tab.visit("/")

  // Only a page that's open can find where its save goes.
  if save is some(text) {
    store_save(tab, text, is_heard: false)
    tab.reload()
  }

  if screen is some((width, height)) { tab.resize(width, height) }
  tab.set_frame_rate(10)
  tab
}

// Writes the save as another tab would. A tab that's frozen doesn't hear of that.
pub fn store_save(tab: BrowserTab, text: Str, is_heard: Bool = true) {
  tab.store(:unsent, "game", text, is_heard: is_heard)
}

pub fn stored_save(tab: BrowserTab) -> Text? { tab.stored(:unsent, "game") }

// A save at the end of this trail in Maze 1, which is far quicker than clicking down it.
pub fn save_at(trail: List<Finger>) -> Text {
  "\{\"trail\":{json.encode(trail)},\"hiding\":{json.encode(maze_1_hiding)}\}"
}

// A save in which she has gone to this maze, and done nothing else.
pub fn save_in_maze(number: Int) -> Text { "\{\"current\":{number},\"mazes\":[]\}" }

// The game that's saved for the current maze.
pub fn saved_game(tab: BrowserTab) -> Game {
  text = stored_save(tab) else return Game(maze_1_hiding)
  saved = atlas.read_save(text) else panic("the page saved a game that can't be read")
  saved.progress_in(mazes.numbered(saved.current)).game
}

// These win Maze 1's first hunt: on its par of 14, and in 12 dives by zooming out twice.
pub const keys_to_par = "23534114132124"
pub const keys_to_beat_par = "235⌫4114⌫32124"

// Each character is a key, and ⌫ is Backspace.
pub fn press_keys(tab: BrowserTab, keys: Str) {
  for key in keys.chars {
    tab.press(if key == '⌫' { "backspace" } else { "{key}" })
  }
}

pub fn take_fingers(tab: BrowserTab, fingers: [Finger]) {
  for finger in fingers { tab.click(css(".fingers [data-finger={finger.name}]")) }
}

pub fn middle_of(box: BoundingBox) -> Point {
  Point(box.x + box.width / 2.0, box.y + box.height / 2.0)
}

pub fn spot_of(tab: BrowserTab, target: Str) -> Point { middle_of(tab.bounding_box(target)) }

pub fn number_spot(tab: BrowserTab, number: Int) -> Point {
  spot_of(tab, css(".signpost [data-finger={Finger.all[number - 1].name}] circle"))
}

// A number's radius on a small screen, where it's largest, in the stage's units.
pub const largest_number_radius = 6.5 * 1.3

// Takes a point in the stage's units to where the browser has put it in the window.
pub fn stage_in_window(tab: BrowserTab) -> Placement {
  box = tab.bounding_box(css(".stage"))
  Placement { origin: middle_of(box), scale: min(box.width, box.height) / (2.0 * stage_radius) }
}

// Clicks or taps a point of the window, whatever is there.
pub fn click_at(tab: BrowserTab, spot: Point, pointer: Pointer) {
  front = if tab.count(css("dialog")) > 0 { css("dialog") } else { css("html") }
  box = tab.bounding_box(front)
  match pointer {
    :mouse => {
      tab.point_at(front, spot.x - box.x, spot.y - box.y)
      tab.pointer_down()
      tab.pointer_up()
    }
    :finger => {
      tab.finger_down(front, spot.x - box.x, spot.y - box.y)
      tab.finger_up()
    }
  }
}

pub fn let_camera_land() { wait(3s) }

pub fn whereabouts(tab: BrowserTab) -> Text { tab.texts(css(".whereabouts")).join("") }

// Her pose, her depth and her count of dives, as in "Peace, depth 1, 1 dive taken".
pub fn standing(tab: BrowserTab) -> Text {
  pose = tab.texts(css(".whereabouts strong"))[0]
  depth = whereabouts(tab).split_text(" · ")[1]
  "{pose}, {depth}, {tab.texts(css(".score"))[0].split_text(" · ")[0]}"
}

// The shelf's buttons that a screen reader calls pressed.
pub fn picks(tab: BrowserTab) -> List<Text> {
  names = Treasure.all.map(it => Text(it.name))
  names.filter(
    name => tab.count(css(".shelf [aria-label='Hunt the {name}'][aria-pressed=true]")) > 0
  )
}

const maze_button = css(".notebook header button")

pub fn maze_shown(tab: BrowserTab) -> Text { tab.texts(maze_button).join("") }
pub fn open_chooser(tab: BrowserTab) { tab.click(maze_button) }

// The steps below use keys in a dialog, since a click there has a position, which takes Chromium.
pub fn go_to_maze(tab: BrowserTab, number: Int) {
  open_chooser(tab)
  tab.type("Maze number", "{number}")
  tab.press("enter")
}

pub fn maze_rows(tab: BrowserTab) -> List<Text> {
  open_chooser(tab)
  rows = tab.texts(css(".chooser li"))
  tab.press("escape")
  rows
}

pub fn ask_to_start_over(tab: BrowserTab) {
  for control in ["How to play", "Start over"] { tab.press_in(control, "enter") }
}

pub fn start_over(tab: BrowserTab) {
  ask_to_start_over(tab)
  tab.press_in("Erase", "enter")
}
