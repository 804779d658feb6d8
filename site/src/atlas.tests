import ./first_hunts { maze_1_hiding }

fn dive_in(edit atlas: Atlas, number: MazeNumber) {
  maze = mazes.numbered(number)
  var progress = atlas.progress_in(maze)
  progress.dive(maze, :thumb)
  atlas.keep(maze, progress)
}

test "the mazes that have a noted passage are listed in order, and so is the current one" {
  var atlas = Atlas(Game(maze_1_hiding))
  for number in [999, 10, 9] { dive_in(edit atlas, number) }
  atlas.open(50)
  expect atlas.summaries().map(it => "{it.number}: {it.noted}")
    == ["9: 1", "10: 1", "50: 0", "999: 1"]
}

test "the next maze is the lowest with an empty notebook, until there's none" {
  set_time_limit(120s)
  var atlas = Atlas(Game(maze_1_hiding))
  for number in 1..=999 {
    expect atlas.next_maze() == number
    dive_in(edit atlas, number)
  }

  expect atlas.next_maze() is none
  atlas.erase(500)
  expect atlas.next_maze() == 500 and atlas.summaries().size == 998
}

test "a save reads back as it was written" (a: MazeNumber, b: MazeNumber, current: MazeNumber) {
  var atlas = Atlas(Game(maze_1_hiding))
  for number in [a, b, a] { dive_in(edit atlas, number) }
  atlas.open(current)
  expect read_save(json.encode(atlas)) == atlas
}

test "a save that names a maze out of range can't be read" {
  var atlas = Atlas(Game(maze_1_hiding))
  dive_in(edit atlas, 777)
  atlas.open(888)
  expect read_save(json.encode(atlas).replace(each("777", "888"), each("0", "1000", "-1"))) is none
}

expect read_save(json.encode(Game(maze_1_hiding))) == Atlas(Game(maze_1_hiding))
expect read_save("\{}") is none
