// Steps and questions that the page tests share.
import test_tabs { BrowserTab, css, open_tab, wait }
import ./maze { Finger }

// Few frames are enough to follow the camera, and keep the tests quick.
pub fn open_game() -> BrowserTab {
  tab = open_tab("/")
  tab.set_frame_rate(10)
  tab
}

pub fn take_fingers(tab: BrowserTab, fingers: [Finger]) {
  for finger in fingers { tab.click(css(".fingers [data-finger={finger.name}]")) }
}

pub fn let_camera_land() { wait(3s) }

pub fn whereabouts(tab: BrowserTab) -> Text { tab.texts(css(".whereabouts")).join("") }
