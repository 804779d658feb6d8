import test_tabs { css }
import ./helpers { open_game, take_fingers, whereabouts }

with test_tabs

test "the trail shows the last fingers taken, and leads back to any hand on it" {
  tab = open_game()
  take_fingers(tab, [:middle, :middle, :ring, :thumb, :index, :little, :thumb, :ring])
  expect tab.texts(css(".trail .gap, .trail .bead")) == ["+2", "4", "1", "2", "5", "1", "4"]
  tab.click("Promise, at depth 4")
  expect tab.texts(css(".trail .gap, .trail .bead")) == ["3", "3", "4", "1"]
  tab.click("High Five, at depth 0")
  expect whereabouts(tab) == "High Five Schoolyard · depth 0"
}
