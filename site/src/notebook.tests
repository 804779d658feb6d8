import test_tabs { BrowserTab, css }
import ./helpers { go_to_maze, open_game, press_keys, take_fingers }

with test_tabs

test "a new notebook has only the first pose, and a cross on the one to look for" {
  tab = open_game()
  expect tab.texts(css(".tally")) == ["1 of 18 poses · 0 of 90 passages"]
  expect tab.texts(css(".spot.met .name")) == ["High Five"]
  expect tab.texts(css(".spot:has(.cross) .name")) == ["Good Luck"]
  expect tab.count(css(".arrow")) == 0 and tab.count(css(".unknown")) == 16
}

test "each passage is sketched once, and only in the direction that it was taken" {
  tab = open_game()
  take_fingers(tab, [:index, :little, :middle, :index, :middle, :index])
  expect tab.texts(css(".tally")) == ["3 of 18 poses · 4 of 90 passages"]
  expect tab.texts(css(".notebook li")) == [
    "High Five to Peace, by the index finger",
    "Peace to Point, by the index finger or little finger",
    "Point to Peace, by the middle finger",
  ]
  expect tab.texts(css(".arrow[data-from=peace][data-to=point] text")) == ["2", "5"]
  expect tab.count(css(".arrow")) == 3 and tab.texts(css(".spot.here .name")) == ["Point"]
}

test "zooming out shortens the trail on the map, and forgets nothing" {
  tab = open_game()
  take_fingers(tab, [:index, :middle])
  expect tab.count(css(".highlight")) == 2
  tab.click("Zoom out")
  tab.reload()
  expect tab.attribute(css(".arrow:has(.highlight)"), "data-to") == "peace"
  expect tab.count(css(".arrow")) == 2
  expect tab.texts(css(".tile:has(.new) .bead")) == ["1", "2", "4", "5"]
}

test "the cross moves off a pose that can't be reached" {
  tab = open_game()
  take_fingers(tab, [:little, :index, :little])
  expect tab.texts(css(".spot:has(.cross) .name")) == ["Waiter"]
  expect tab.texts(css(".legend span")) == ["Schoolyard", "Tea Party", "Your trail", "One way"]
}

test "an arrow is drawn between its poses, with its head at the one that it leads to" {
  tab = open_game()
  take_fingers(tab, [:little])
  expect tab.attribute(css(".spot:has([href='#pose-high_five'])"), "transform")
    == "translate(230 165)"
  expect tab.attribute(css(".spot:has([href='#pose-promise'])"), "transform")
    == "translate(352 165)"

  // It stops 34 units from the middle of each, and bows upward.
  expect coordinates(tab, ".shaft") == [263, 159, 291, 154, 319, 159]
  expect coordinates(tab, ".head")[2..4] == [319, 159]
}

fn coordinates(tab: BrowserTab, path: Str) -> List<Int> {
  outline = tab.attribute(css(path), "d") else ""
  outline.words().list().filter_map(word => word.to_float()?.round().to_int())
}

fn one_way_lines(tab: BrowserTab) -> List<Text> {
  tab.texts(css(".notebook li")).filter(line => line.ends_with(", one way"))
}

test "a passage of no return is marked once it's taken, on the trail or off it" {
  tab = open_game()

  // She hasn't noted a way back from these, but there is one.
  press_keys(tab, "23")
  expect one_way_lines(tab).is_empty() and tab.count(css(".one-way")) == 0
  expect not tab.is_visible("One way")

  for step in ["4", "0", "reload"] {
    if step == "reload" { tab.reload() } else { tab.press(step) }
    expect one_way_lines(tab) == ["Good Luck to Horns, by the ring finger, one way"]
    expect tab.attribute(css(".map .one-way"), "data-to") == "horns" and tab.is_visible("One way")
  }
}

test "of ten arrows through all three regions, just three are one way" {
  tab = open_game()
  press_keys(tab, "23411320525")
  expect tab.count(css(".arrow")) == 10 and tab.count(css(".arrow.one-way")) == 3
  expect one_way_lines(tab) == [
    "Good Luck to Horns, by the ring finger, one way",
    "Okay to Teacup, by the little finger, one way",
    "Vulcan to Beckon, by the index finger, one way",
  ]
}

test "another maze's poses sit elsewhere, and stay put as its map fills" {
  tab = open_game()
  in_maze_1 = spots(tab)
  go_to_maze(tab, 235)
  at_first = spots(tab)
  press_keys(tab, "1155")
  expect at_first != in_maze_1 and spots(tab) == at_first
  expect one_way_lines(tab)
    == ["Okay to Shaka, by the thumb, one way", "Shaka to Pinch, by the little finger, one way"]
}

fn spots(tab: BrowserTab) -> List<Text?> {
  List.filled_by(18, at => tab.attribute(css(".spot:nth-child({at + 1})"), "transform"))
}
