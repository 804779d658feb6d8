import test_tabs { css, role }
import ./helpers { open_game, press_keys, save_at, whereabouts }

with test_tabs

test "the number keys dive, Backspace zooms out, and 0 goes to the top" {
  tab = open_game()
  press_keys(tab, "23451")
  expect tab.texts(css(".trail .bead")) == ["2", "3", "4", "5", "1"]
  tab.press("backspace")
  expect whereabouts(tab) == "Love You Rock Show · depth 4"
  press_keys(tab, "0⌫")
  expect whereabouts(tab) == "High Five Schoolyard · depth 0"
}

test "the keys still work after Zoom out is disabled under the pointer" {
  tab = open_game()
  tab.press("2")
  tab.click("Zoom out")
  tab.press("4")
  expect whereabouts(tab) == "Point Schoolyard · depth 1"
}

test "the keys make no moves behind the help" {
  tab = open_game()
  tab.press("?")
  expect tab.is_visible(role(:dialog))
  tab.press("2")
  tab.click("Back to the hunt")
  expect whereabouts(tab) == "High Five Schoolyard · depth 0"
}

test "the Tab key reaches everything that has a tooltip" {
  tab = open_game(save: save_at([:index, :middle]))
  var reached = Set<Text>()
  for _ in 0..20 {
    tab.press("tab")
    if tab.count(css("[data-tip]:focus")) == 1 { reached.add(tab.name_of(css(":focus"))) }
  }

  expect reached.size == tab.count(css("[data-tip]"))
}
