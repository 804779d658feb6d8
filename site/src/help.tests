import test_tabs { css, role }
import ./helpers { open_game, take_fingers }

with test_tabs

test "the first hint goes after a dive" {
  tab = open_game()
  expect tab.is_visible(css(".first-hint"))
  take_fingers(tab, [:ring])
  expect not tab.is_visible(css(".first-hint"))
}

test "starting over asks first" {
  (answer, tally) = each(
    ("Cancel", "2 of 18 poses · 1 of 90 passages"),
    ("Erase", "1 of 18 poses · 0 of 90 passages"),
  )
  tab = open_game()
  take_fingers(tab, [:ring])
  for control in ["How to play", "Start over", answer] { tab.click(control) }
  expect tab.texts(css(".tally")) == [tally]
}

test "the help explains mazes" {
  tab = open_game()
  tab.press("?")
  expect tab.has_text(role(:dialog), "Change mazes. There are 999")
}

test "the help explains picking, and what it means for par" {
  tab = open_game()
  tab.press("?")
  expect tab.has_text(role(:dialog), "Pick. Press a missing treasure on the card to hunt it next")
  expect tab.has_text(role(:dialog), "only sure to make par if you pick nothing")
}
