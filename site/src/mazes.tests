import codec
import sha256
import ./maze { Finger, maze_count }

fn all_mazes() -> List<Maze> { List.filled_by(maze_count, at => numbered(at + 1)) }

// This walks the passages themselves, and doesn't trust the maze's table of distances.
fn reached_from(maze: Maze, start: Pose) -> List<Pose> {
  var reached: List<Pose> = [start], at = 0
  while at < reached.size {
    for finger in Finger.all {
      next = maze.next(reached[at], finger)
      if not reached.has(next) { reached.push(next) }
    }

    at += 1
  }

  reached
}

test "in every maze, High Five reaches all, and a pose reaches its region and no earlier one" {
  set_time_limit(120s)
  for maze in all_mazes() {
    expect reached_from(maze, :high_five).size == 18
    for from in Pose.all {
      reached = reached_from(maze, from)
      expect Pose.all.all(pose => reached.has(pose) == (Int(pose.region) >= Int(from.region)))
    }
  }
}

test "every maze has two to five one-way passages, and they leave from twelve poses in all" {
  set_time_limit(120s)
  var counts = Set<Int>(), sources = Set<Pose>()
  for maze in all_mazes() {
    reached = Pose.all.map(pose => reached_from(maze, pose))
    var count = 0
    for from in Pose.all {
      one_way = Finger.all.count(finger => not reached[Int(maze.next(from, finger))].has(from))
      count += one_way
      if one_way > 0 { sources.add(from) }
    }

    counts.add(count)
  }

  expect counts == Set.of([2, 3, 4, 5]) and sources.size == 12
}

test "no two mazes agree on which poses lead to which" {
  set_time_limit(120s)
  links = all_mazes().map(maze => {
    Pose.all.flat_map(from => Pose.all.map(to => Finger.all.any(it => maze.next(from, it) == to)))
  })

  expect Set.of(links).size == 999
}

// A save holds fingers and not where they led, so if this fails, it's the code that has to change.
test "every passage of every maze leads where it always has" {
  set_time_limit(120s)
  names = all_mazes().flat_map(maze => {
    Pose.all.flat_map(from => Finger.all.map(finger => Text(maze.next(from, finger).name)))
  })

  expect codec.hex(sha256.sha256(names.join(" ")))
    == "c1e8d6fc6d53047fba9ffed4115d51330fa84ed86386790757b86ba7bd0fa4bf"
}
