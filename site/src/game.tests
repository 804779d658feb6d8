import ./first_hunts { maze_1_hiding }
import ./mazes { original }

fn played(fingers: [Finger]) -> Game {
  var game = Game(maze_1_hiding)
  for finger in fingers { game.dive(original, finger) }
  game
}

const to_tea_party: List<Finger> = [:little, :index, :little]

expect Game(maze_1_hiding).request(original)
  == Request { treasure: :thimble, route: [:index, :middle, :little] }

expect played([:index, :middle, :little]).worn_here(original) == :thimble
expect played([:index]).worn_here(original) is none

// It's 3 dives to the thimble, 5 more to the puppet and 6 more to the ring.
expect par(original, maze_1_hiding) == 14

test "a treasure is found once, and the next one is then requested" {
  var game = played([:index, :middle])
  expect game.dive(original, :little) == :thimble
  game.zoom_out()
  expect game.dive(original, :little) is none
  expect game.found == [:thimble] and game.dives == 4 and game.notebook.size == 3
  expect game.request(original)?.treasure == :puppet
}

test "a one-way passage changes the request, and zooming out brings it back" {
  var game = played(to_tea_party)
  expect game.request(original)?.treasure == :ring
  game.zoom_out()
  expect game.request(original)?.treasure == :thimble
}

test "with nothing in reach, the way back is to just above the one-way passage" {
  game = played(to_tea_party + [:index, :index, :ring])
  expect game.found == [:ring] and game.request(original) is none
  expect game.way_back(original) == 2
}

test "a pick is requested, until another replaces it or it's picked again" {
  var game = Game(maze_1_hiding)
  for picked in [Treasure.ring, :puppet] {
    game.toggle_pick(picked)
    expect game.request(original)?.treasure == picked and game.passed_over(picked).is_empty()
  }

  game.toggle_pick(:puppet)
  expect game == Game(maze_1_hiding)
}

test "a pick outlasts another find, ends with its own, and is never a found treasure" {
  var game = Game(maze_1_hiding)
  game.toggle_pick(:ring)
  for finger in [Finger.index, :middle, :little] { game.dive(original, finger) }
  game.toggle_pick(:thimble)
  game.zoom_out_to(0)
  expect game.found == [:thimble] and game.pick == :ring

  for finger in to_tea_party + [:index, :index, :ring] { game.dive(original, finger) }
  expect game.found == [:thimble, :ring] and game.pick is none
}

test "a pick that's out of reach is passed over, and zooming out brings it back" {
  var game = played(to_tea_party)
  game.toggle_pick(:puppet)
  expect game.request(original)?.treasure == :ring
  expect game.passed_over(:ring) == [:thimble, :puppet]
  game.zoom_out()
  expect game.request(original)?.treasure == :puppet
}

test "a saved pick reads back, unless it's of a treasure that's been found" {
  var game = played([:index, :middle, :little])
  game.toggle_pick(:ring)
  text = json.encode(game)
  expect json.try_decode<Game>(text) == game
  expect json.try_decode<Game>(text.replace(`"pick":"ring"`, `"pick":"thimble"`)) is none
}

test "zooming out of the first hand changes nothing" {
  var game = Game(maze_1_hiding)
  game.zoom_out()
  expect game == Game(maze_1_hiding)
}

test "following the requests wins from anywhere" (seed: Int, wandering: List<Finger>) {
  var game = Game(treasures.hide(seed))
  for finger in wandering { game.dive(original, finger) }
  for _ in Treasure.all {
    if game.request(original) is none { game.zoom_out_to(game.way_back(original)) }
    for finger in game.request(original)?.route else [] { game.dive(original, finger) }
  }

  expect game.is_won()
  score = game.dives
  game.dive(original, :thumb)
  expect game.dives == score
}

test "another hunt keeps only the notebook" {
  var game = Game(maze_1_hiding)
  while game.request(original) is some(request) { game.dive(original, request.route[0]) }
  game.hunt_again(treasures.hide(7))
  expect game.trail.is_empty() and game.found.is_empty() and game.dives == 0
  expect game.notebook.size == 12 and game.hiding == treasures.hide(7)
}

test "a game reads back as it was saved" (fingers: List<Finger>) {
  expect json.try_decode<Game>(json.encode(played(fingers))) == played(fingers)
}
