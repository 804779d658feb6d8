import test_tabs { BoundingBox, BrowserTab, css }
import ./helpers { let_camera_land, open_game }
import ./maze { Pose }

with test_tabs

fn middle_of(box: BoundingBox) -> Point { Point(box.x + box.width / 2.0, box.y + box.height / 2.0) }

// The fingers that are drawn under a number, from the back to the front.
fn fingers_under(tab: BrowserTab, pose: Pose, numbered: Finger) -> List<Finger> {
  stage = tab.bounding_box(css(".stage"))
  bead = tab.bounding_box(css(".signpost [data-finger={numbered.name}] circle"))
  units_per_pixel = 2.0 * stage_radius / min(stage.width, stage.height)
  spot = scene.at_rest(pose).inverse().apply((middle_of(bead) - middle_of(stage)) * units_per_pixel)
  Finger.all.filter(finger => {
    spine = List.filled_by(21, at => digit(pose, finger).curve.at(F64(at) / 20.0))
    spine.any(it => it.distance_to(spot) <= 15.5)
  })
}

test "on Good Luck, 3 is on the front finger, and 2 is where the one behind it shows" {
  tab = open_game()
  tab.resize(each(1280, 320), 800)
  for key in ["2", "3"] { tab.press(key) }
  let_camera_land()
  expect fingers_under(tab, :good_luck, :middle).last() == :middle
  expect fingers_under(tab, :good_luck, :index) == [:index]
}

test "Peace keeps all five numbers while it wears the thimble" {
  tab = open_game()
  tab.resize(each(1280, 320), 800)
  for key in ["2", "3", "5"] { tab.press(key) }
  let_camera_land()
  expect tab.count(css(".mist + .hand[data-depth='3'] [href='#trinket-thimble']")) == 1
  expect tab.texts(css(".signpost text")) == ["1", "2", "3", "4", "5"]
}
