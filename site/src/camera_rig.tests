import json
import test_tabs { css, wait }
import ./atlas { Atlas }
import ./first_hunts { maze_1_hiding }
import ./game { Game }
import ./helpers { go_to_maze, let_camera_land, open_game, store_save, take_fingers, whereabouts }
import ./mazes { original }

with test_tabs

test "with reduced motion, the camera cuts to the next hand" {
  tab = open_game()
  tab.set_reduced_motion(true)
  take_fingers(tab, [:index])
  wait(300ms)
  expect tab.count(css(".signpost")) == 5
}

test "zooming out retraces the dive, even while the camera is still flying" {
  tab = open_game()
  take_fingers(tab, [:index, :middle, :ring, :thumb])
  for place in [
    "Love You Rock Show · depth 4",
    "Horns Rock Show · depth 3",
    "Good Luck Schoolyard · depth 2",
    "Peace Schoolyard · depth 1",
  ] {
    expect whereabouts(tab) == place
    tab.click("Zoom out")
  }

  let_camera_land()
  expect tab.is_disabled("Zoom out") and tab.count(css(".mist")) == 0
}

test "the camera cuts to a maze, even in a tab that missed leaving it" {
  var atlas = Atlas(Game(maze_1_hiding))
  var progress = atlas.progress_in(original)
  progress.dive(original, :index)
  atlas.keep(original, progress)
  atlas.open(5)

  tab = open_game()
  store_save(tab, json.encode(atlas), is_heard: false)
  go_to_maze(tab, 1)
  expect whereabouts(tab) == "Peace Schoolyard · depth 1" and tab.count(css(".signpost")) == 5
}
