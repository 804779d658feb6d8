import test_tabs { css }
import ./helpers { let_camera_land, open_game, save_at, take_fingers, whereabouts }
import ./maze { Finger, Passage, Pose }
import ./mazes { original }
import ./routes

with test_tabs

test "the stage and the buttons show the hand that grows on each finger" {
  tab = open_game()
  expect whereabouts(tab) == "High Five Schoolyard · depth 0" and tab.is_disabled("Zoom out")
  tab.click("Take the index finger to Peace")
  let_camera_land()

  expect whereabouts(tab) == "Peace Schoolyard · depth 1"
  expect tab.texts(css(".fingers .name")) == ["Thumbs Up", "Point", "Good Luck", "Peace", "Point"]
  for at, name in ["thumbs_up", "point", "good_luck", "peace", "point"] {
    child = css(".mist ~ .hand[data-finger={Finger.all[at].name}][data-depth='2'] > use")
    expect tab.attribute(child, "href") == "#pose-{name}"
    portrait = css(".tile[data-finger={Finger.all[at].name}] use")
    expect tab.attribute(portrait, "href") == "#pose-{name}"
  }
}

test "on the stage, each finger of every pose grows the hand that it leads to" {
  set_time_limit(120s)
  pose = each(Pose.all)
  way_past = routes.route(original, maze.first_pose, Passage { from: pose, finger: :thumb })
  tab = open_game(save: save_at(way_past[..way_past.size - 1]))
  for finger in Finger.all {
    // The current hand is painted after the last mist, and the first hand has none.
    hand = ".hand[data-finger={finger.name}][data-depth='{way_past.size}']:not(:has(~ .mist))"
    drawing = tab.attribute(css("{hand} > use[href^='#pose-']"), "href")
    expect drawing == "#pose-{original.next(pose, finger).name}"
  }
}

test "the trail shows the last fingers taken, and leads back to any hand on it" {
  tab = open_game()
  take_fingers(tab, [:middle, :middle, :ring, :thumb, :index, :little, :thumb, :ring])
  expect tab.texts(css(".trail .gap, .trail .bead")) == ["+2", "4", "1", "2", "5", "1", "4"]
  tab.click("Promise, at depth 4")
  expect tab.texts(css(".trail .gap, .trail .bead")) == ["3", "3", "4", "1"]
  tab.click("High Five, at depth 0")
  expect whereabouts(tab) == "High Five Schoolyard · depth 0"
}

test "the game plays with sound, which stays off once it's turned off" {
  tab = open_game(has_sound: true)
  take_fingers(tab, [:index, :middle, :little])
  tab.click("Zoom out")
  expect whereabouts(tab) == "Good Luck Schoolyard · depth 2"
  expect tab.attribute("Sound", "aria-pressed") == "true"
  tab.click("Sound")
  tab.reload()
  expect tab.attribute("Sound", "aria-pressed") == "false"
}

test "random clicks and keys never break the page" {
  set_time_limit(120s)
  open_game(has_sound: true).run_random_steps(40)
}
