import test_tabs { css }
import ./helpers { let_camera_land, open_game, take_fingers, whereabouts }
import ./maze { Finger }

with test_tabs

test "the stage and the buttons show the hand that grows on each finger" {
  tab = open_game()
  expect whereabouts(tab) == "High Five Schoolyard · depth 0" and tab.is_disabled("Zoom out")
  tab.click("Take the index finger to Peace")
  let_camera_land()

  expect whereabouts(tab) == "Peace Schoolyard · depth 1"
  expect tab.texts(css(".fingers .name")) == ["Thumbs Up", "Point", "Good Luck", "Peace", "Point"]
  for at, name in ["thumbs_up", "point", "good_luck", "peace", "point"] {
    child = css(".mist ~ .hand[data-finger={Finger.all[at].name}][data-depth='2'] > use")
    expect tab.attribute(child, "href") == "#pose-{name}"
  }
}

test "zooming out retraces the dive, even while the camera is still flying" {
  tab = open_game()
  take_fingers(tab, [:index, :middle, :ring, :thumb])
  for place in [
    "Love You Rock Show · depth 4",
    "Horns Rock Show · depth 3",
    "Good Luck Schoolyard · depth 2",
    "Peace Schoolyard · depth 1",
  ] {
    expect whereabouts(tab) == place
    tab.click("Zoom out")
  }

  let_camera_land()
  expect tab.is_disabled("Zoom out") and tab.count(css(".mist")) == 0
}

test "the trail shows the last fingers taken, and leads back to any hand on it" {
  tab = open_game()
  take_fingers(tab, [:middle, :middle, :ring, :thumb, :index, :little, :thumb, :ring])
  expect tab.texts(css(".trail .gap, .trail .bead")) == ["+2", "4", "1", "2", "5", "1", "4"]
  tab.click("Promise, at depth 4")
  expect tab.texts(css(".trail .gap, .trail .bead")) == ["3", "3", "4", "1"]
  tab.click("High Five, at depth 0")
  expect whereabouts(tab) == "High Five Schoolyard · depth 0"
}

test "a dive outlasts a reload" {
  tab = open_game()
  take_fingers(tab, [:little, :index])
  tab.reload()
  expect whereabouts(tab) == "Okay Schoolyard · depth 2"
  tab.click("Zoom out")
  expect whereabouts(tab) == "Promise Schoolyard · depth 1"
}

test "two tabs play one game, and neither loses the other's moves" {
  (first, second) = (open_game(), open_game())
  take_fingers(first, [:index])
  take_fingers(second, [:middle])
  take_fingers(first, [:ring])
  expect [first, second].all(tab => whereabouts(tab) == "Horns Rock Show · depth 3")
}

test "a damaged save starts a new game" {
  tab = open_game()
  tab.store(:local, "game", `{"trail":["toe"]}`)
  tab.reload()
  take_fingers(tab, [:index])
  expect whereabouts(tab) == "Peace Schoolyard · depth 1"
}

test "the game goes on when it can't be saved" {
  tab = open_game()
  tab.set_storage_full(true)
  take_fingers(tab, [:index, :middle])
  expect whereabouts(tab) == "Good Luck Schoolyard · depth 2"
}
