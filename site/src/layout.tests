// What shows on screens of each shape, and what lies over what.
import test_tabs { BrowserTab, css, wait }
import ./anatomy { digit }
import ./geometry { Point }
import ./helpers {
  Pointer, click_at, let_camera_land, number_spot, open_game_on, press_keys, spot_of, standing,
}
import ./scene { stage_radius }

with test_tabs

const sideways_phones = [(844, 390), (932, 430), (667, 375), (568, 320)]

fn on_screen(tab: BrowserTab, point: Point) -> Point {
  stage = tab.bounding_box(css(".stage"))
  spot_of(tab, css(".stage")) + point * (min(stage.width, stage.height) / (2.0 * stage_radius))
}

test "on a phone held sideways, a tap on Beckon's 2 dives" {
  set_time_limit(120s)
  (width, height) = each(sideways_phones)
  tab = open_game_on(width, height, :finger)
  press_keys(tab, "52511")
  let_camera_land()
  expect tab.texts(css(".signpost text")) == ["1", "2", "3", "4", "5"]
  click_at(tab, number_spot(tab, 2), :finger)
  expect standing(tab) == "Three, depth 6, 6 dives taken"
}

test "beside a long trail, Beckon's 2 and its little hand both dive, and the trail still works" {
  set_time_limit(120s)
  (width, height) = each(sideways_phones[..] + [(960, 470)])
  pointer: Pointer = if width == 960 { :mouse } else { :finger }
  tab = open_game_on(width, height, pointer)
  press_keys(tab, "333333352511")
  let_camera_land()
  click_at(tab, number_spot(tab, 2), pointer)
  expect standing(tab) == "Three, depth 13, 13 dives taken"

  wait(1s)
  click_at(tab, spot_of(tab, "Zoom out"), pointer)
  let_camera_land()
  palm = scene.at_rest(:beckon).nest(digit(:beckon, :index).socket).apply(Point(0.0, -75.0))
  click_at(tab, on_screen(tab, palm), pointer)
  expect standing(tab) == "Three, depth 13, 14 dives taken"

  click_at(tab, spot_of(tab, "High Five, at depth 0"), pointer)
  expect standing(tab) == "High Five, depth 0, 14 dives taken"
}
