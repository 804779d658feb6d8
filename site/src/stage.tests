import json
import test_tabs { BrowserTab, css }
import ./first_hunts { maze_1_hiding }
import ./game { Game }
import ./helpers {
  let_camera_land, number_spot, open_game, press_keys, save_at, saved_game, stage_in_window,
  whereabouts,
}
import ./maze { Passage, Pose }
import ./mazes { original }
import ./routes
import ./treasures { Hiding, Treasure }

with test_tabs

test "the stage and the buttons show the hand that grows on each finger" {
  tab = open_game()
  expect whereabouts(tab) == "High Five Schoolyard · depth 0" and tab.is_disabled("Zoom out")
  tab.click("Take the index finger to Peace")
  let_camera_land()

  expect whereabouts(tab) == "Peace Schoolyard · depth 1"
  expect tab.texts(css(".fingers .name")) == ["Thumbs Up", "Point", "Good Luck", "Peace", "Point"]
  for at, name in ["thumbs_up", "point", "good_luck", "peace", "point"] {
    child = css(".mist ~ .hand[data-finger={Finger.all[at].name}][data-depth='2'] > use")
    expect tab.attribute(child, "href") == "#pose-{name}"
    portrait = css(".tile[data-finger={Finger.all[at].name}] use")
    expect tab.attribute(portrait, "href") == "#pose-{name}"
  }
}

test "on the stage, each finger of every pose grows the hand that it leads to" {
  set_time_limit(120s)
  pose = each(Pose.all)
  way_past = routes.route(original, maze.first_pose, Passage { from: pose, finger: :thumb })
  tab = open_game(save: save_at(way_past[..way_past.size - 1]))
  for finger in Finger.all {
    // The current hand is painted after the last mist, and the first hand has none.
    hand = ".hand[data-finger={finger.name}][data-depth='{way_past.size}']:not(:has(~ .mist))"
    drawing = tab.attribute(css("{hand} > use[href^='#pose-']"), "href")
    expect drawing == "#pose-{original.next(pose, finger).name}"
  }
}

// Where the browser has put a finger's number, in the stage's units.
fn number_on_stage(tab: BrowserTab, finger: Finger) -> Point {
  stage_in_window(tab).inverse().apply(number_spot(tab, finger.number()))
}

// The fingers that are drawn under a number, from the back to the front.
fn fingers_under(tab: BrowserTab, pose: Pose, numbered: Finger) -> List<Finger> {
  spot = scene.at_rest(pose).inverse().apply(number_on_stage(tab, numbered))
  Finger.all.filter(finger => distance_to_spine(pose, finger, spot) <= 15.5)
}

fn distance_to_spine(pose: Pose, finger: Finger, spot: Point) -> F64 {
  spine = List.filled_by(21, at => digit(pose, finger).curve.at(F64(at) / 20.0))
  spine.map(it => it.distance_to(spot)).min() else panic("the spine has no points")
}

test "on Good Luck, 3 is on the front finger, and 2 is where the one behind it shows" {
  tab = open_game(screen: (each(1280, 320), 800))
  press_keys(tab, "23")
  let_camera_land()
  expect fingers_under(tab, :good_luck, :middle).last() == :middle
  expect fingers_under(tab, :good_luck, :index) == [:index]
}

test "Peace keeps all five numbers while it wears the thimble" {
  tab = open_game(screen: (each(1280, 320), 800))
  press_keys(tab, "235")
  let_camera_land()
  expect tab.count(css(".mist + .hand[data-depth='3'] [href='#trinket-thimble']")) == 1
  expect tab.texts(css(".signpost text")) == ["1", "2", "3", "4", "5"]
}

test "a number that makes room for a treasure stays by its finger, and nearer than to any other" {
  for pose in Pose.all {
    for worn in Treasure.all {
      finger = trinkets.wearing_finger(pose, worn)
      spot = numbering.spot(pose, finger, worn)
      expect distance_to_spine(pose, finger, spot) < 40.0
      expect Finger.all.min_by(it => distance_to_spine(pose, it, spot)) == finger
    }
  }
}

test "a click or a scroll on a number that a treasure has moved takes that number's finger" {
  var game = Game(Hiding { ..maze_1_hiding, thimble: Passage { from: :peace, finger: :middle } })
  for finger in [Finger.index, :middle] { game.dive(original, finger) }
  tab = open_game(save: json.encode(game))

  if each("scroll", "click") == "scroll" {
    tab.scroll_by(css(".signpost .drawn-bead[data-finger=middle]"), 0.0, -300.0)
  } else {
    point = number_on_stage(tab, :middle)
    tab.point_at(css(".stage"), point.x, point.y)
    tab.pointer_down()
    tab.pointer_up()
  }

  let_camera_land()
  expect saved_game(tab).trail == [:index, :middle, :middle]
}
