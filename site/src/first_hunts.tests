import codec
import json
import sha256
import ./mazes
import ./treasures { Treasure }

test "each maze's first hunt has a treasure to a region, none on High Five, and par 10 or more" {
  set_time_limit(120s)
  for number in 1..=maze_count {
    maze = mazes.numbered(number)
    hiding = first_hunt(maze)
    poses = Treasure.all.map(treasure => hiding.place(treasure).from)
    expect Set.of(poses.map(pose => pose.region)).size == 3 and not poses.has(:high_five)
    expect par(maze, hiding) >= 10
  }
}

// Friends compare scores on these, so if this fails, it's the code that has to change.
test "every maze's first hunt is where it always has been" {
  set_time_limit(120s)
  hunts = List.filled_by(maze_count, at => first_hunt(mazes.numbered(at + 1)))
  expect hunts[0] == maze_1_hiding
  expect codec.hex(sha256.sha256(json.encode(hunts)))
    == "b455e228dfa1658bd0b08626650ea5059a5746785085fbb08809abc5b4f54cd5"
}
