import test_tabs { BrowserTab, css }
import ./helpers { open_game, take_fingers }

with test_tabs

test "a new notebook has only the first pose, and a cross on the one to look for" {
  tab = open_game()
  expect tab.texts(css(".tally")) == ["1 of 18 poses · 0 of 90 passages"]
  expect tab.texts(css(".spot.met .name")) == ["High Five"]
  expect tab.texts(css(".spot:has(.cross) .name")) == ["Good Luck"]
  expect tab.count(css(".arrow")) == 0 and tab.count(css(".unknown")) == 16
}

test "each passage is sketched once, and only in the direction that it was taken" {
  tab = open_game()
  take_fingers(tab, [:index, :little, :middle, :index, :middle, :index])
  expect tab.texts(css(".tally")) == ["3 of 18 poses · 4 of 90 passages"]
  expect tab.texts(css(".notebook li")) == [
    "High Five to Peace, by the index finger",
    "Peace to Point, by the index finger or little finger",
    "Point to Peace, by the middle finger",
  ]
  expect tab.texts(css(".arrow[data-from=peace][data-to=point] text")) == ["2", "5"]
  expect tab.count(css(".arrow")) == 3 and tab.texts(css(".spot.here .name")) == ["Point"]
}

test "zooming out shortens the trail on the map, and forgets nothing" {
  tab = open_game()
  take_fingers(tab, [:index, :middle])
  expect tab.count(css(".highlight")) == 2
  tab.click("Zoom out")
  tab.reload()
  expect tab.attribute(css(".arrow:has(.highlight)"), "data-to") == "peace"
  expect tab.count(css(".arrow")) == 2
  expect tab.texts(css(".tile:has(.new) .bead")) == ["1", "2", "4", "5"]
}

test "the cross moves off a pose that can't be reached" {
  tab = open_game()
  take_fingers(tab, [:little, :index, :little])
  expect tab.texts(css(".spot:has(.cross) .name")) == ["Waiter"]
  expect tab.texts(css(".legend span")) == ["Schoolyard", "Tea Party", "Your trail"]
}

test "an arrow is drawn between its poses, with its head at the one that it leads to" {
  tab = open_game()
  take_fingers(tab, [:little])
  expect tab.attribute(css(".spot:has([href='#pose-high_five'])"), "transform")
    == "translate(230 165)"
  expect tab.attribute(css(".spot:has([href='#pose-promise'])"), "transform")
    == "translate(352 165)"

  // It stops 34 units from the middle of each, and bows upward.
  expect coordinates(tab, ".shaft") == [263, 159, 291, 154, 319, 159]
  expect coordinates(tab, ".head")[2..4] == [319, 159]
}

fn coordinates(tab: BrowserTab, path: Str) -> List<Int> {
  outline = tab.attribute(css(path), "d") else ""
  outline.words().list().filter_map(word => word.to_float()?.round().to_int())
}
