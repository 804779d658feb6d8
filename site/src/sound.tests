import test_tabs
import ./helpers { open_game, take_fingers, whereabouts }

with test_tabs

test "the game plays with sound, which stays off once it's turned off" {
  tab = open_game(has_sound: true)
  take_fingers(tab, [:index, :middle, :little])
  tab.click("Zoom out")
  expect whereabouts(tab) == "Good Luck Schoolyard · depth 2"
  expect tab.attribute("Sound", "aria-pressed") == "true"
  tab.click("Sound")
  tab.reload()
  expect tab.attribute("Sound", "aria-pressed") == "false"
}
