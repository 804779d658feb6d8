import test_tabs { css, role, wait }
import ./helpers {
  ask_to_start_over, click_at, open_game, press_keys, spot_of, standing, take_fingers, whereabouts,
}

with test_tabs

test "the first hint goes after a dive" {
  tab = open_game()
  expect tab.is_visible(css(".first-hint"))
  take_fingers(tab, [:ring])
  expect not tab.is_visible(css(".first-hint"))
}

test "the number keys dive, Backspace zooms out, and 0 goes to the top" {
  tab = open_game()
  press_keys(tab, "23451")
  expect tab.texts(css(".trail .bead")) == ["2", "3", "4", "5", "1"]
  tab.press("backspace")
  expect whereabouts(tab) == "Love You Rock Show · depth 4"
  press_keys(tab, "0⌫")
  expect whereabouts(tab) == "High Five Schoolyard · depth 0"
}

test "the keys still work after Zoom out is disabled under the pointer" {
  tab = open_game()
  tab.press("2")
  tab.click("Zoom out")
  tab.press("4")
  expect whereabouts(tab) == "Point Schoolyard · depth 1"
}

test "the keys make no moves behind the help" {
  tab = open_game()
  tab.press("?")
  expect tab.is_visible(role(:dialog))
  tab.press("2")
  tab.click("Back to the hunt")
  expect whereabouts(tab) == "High Five Schoolyard · depth 0"
}

test "starting over asks first" {
  (answer, tally) = each(
    ("Cancel", "2 of 18 poses · 1 of 90 passages"),
    ("Erase", "1 of 18 poses · 0 of 90 passages"),
  )
  tab = open_game()
  take_fingers(tab, [:ring])
  for control in ["How to play", "Start over", answer] { tab.click(control) }
  expect tab.texts(css(".tally")) == [tally]
}

test "Start over's question is clear of its warning, and either answer can be pressed" {
  set_time_limit(120s)
  (width, height) = each((320, 568), (390, 844), (568, 320), (1280, 800))
  tab = open_game(screen: (width, height))
  tab.press("2")
  for (answer, outcome) in [
    ("Cancel", "Peace, depth 1, 1 dive taken"),
    ("Erase", "High Five, depth 0, 0 dives taken"),
  ] {
    ask_to_start_over(tab)
    wait(1s)

    // A letter's tail may hang a little below its line.
    question = tab.bounding_box(css(".confirm h2"))
    expect question.y + question.height + 4.0 <= tab.bounding_box(css(".confirm p")).y
    click_at(tab, spot_of(tab, answer), :mouse)
    expect standing(tab) == outcome
  }
}

test "the help explains mazes" {
  tab = open_game()
  tab.press("?")
  expect tab.has_text(role(:dialog), "Change mazes. There are 999")
}

test "the help explains picking, and what it means for par" {
  tab = open_game()
  tab.press("?")
  expect tab.has_text(role(:dialog), "Pick. Press a missing treasure on the card to hunt it next")
  expect tab.has_text(role(:dialog), "only sure to make par if you pick nothing")
}
