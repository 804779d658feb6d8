// Steps and questions that the page tests share.
import test_tabs { BrowserTab, css, open_blank_tab, wait }
import ./maze { Finger }

// Few frames keep the tests quick, and so does silence, since sound needs a real browser.
pub fn open_game(has_sound: Bool = false) -> BrowserTab {
  tab = open_blank_tab()
  if not has_sound { tab.store(:local, "sound", "false") }
  tab.visit("/")
  tab.set_frame_rate(10)
  tab
}

pub fn take_fingers(tab: BrowserTab, fingers: [Finger]) {
  for finger in fingers { tab.click(css(".fingers [data-finger={finger.name}]")) }
}

pub fn let_camera_land() { wait(3s) }

pub fn whereabouts(tab: BrowserTab) -> Text { tab.texts(css(".whereabouts")).join("") }
