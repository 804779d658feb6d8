// Steps and questions that the page tests share.
import json
import test_tabs { BrowserTab, css, open_blank_tab, wait }
import ./game { Game }
import ./maze { Finger }
import ./treasures

// Few frames keep the tests quick, and so does silence, since sound needs a real browser.
pub fn open_game(has_sound: Bool = false) -> BrowserTab {
  tab = open_blank_tab()
  if not has_sound { tab.store(:local, "sound", "false") }
  tab.visit("/")
  tab.set_frame_rate(10)
  tab
}

// Opens a saved game that's at the end of this trail, which is far quicker than clicking down it.
pub fn open_game_at(trail: List<Finger>) -> BrowserTab {
  tab = open_game()
  hiding = json.encode(treasures.first_hiding)
  tab.store(:unsent, "game", "\{\"trail\":{json.encode(trail)},\"hiding\":{hiding}\}")
  tab.reload()
  tab.set_frame_rate(10)
  tab
}

pub fn saved_game(tab: BrowserTab) -> Game {
  text = tab.stored(:unsent, "game") else return Game()
  json.try_decode<Game>(text) else panic("the page saved a game that can't be read")
}

pub fn take_fingers(tab: BrowserTab, fingers: [Finger]) {
  for finger in fingers { tab.click(css(".fingers [data-finger={finger.name}]")) }
}

pub fn let_camera_land() { wait(3s) }

pub fn whereabouts(tab: BrowserTab) -> Text { tab.texts(css(".whereabouts")).join("") }
