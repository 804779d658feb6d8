import ./first_hunts { maze_1_hiding }
import ./mazes { original }

test "a dive of two thousand hands is retraced" {
  fingers = List.filled_by(2000, n => Finger.all[n * n % 7 % 5])
  var start = Game(maze_1_hiding)
  start.dive(original, :ring)
  expect round_trip(original, start, fingers, 1997).trail == [:ring, :thumb, :index, :little]
}

test "any hunt in any maze can be won" (number: maze.MazeNumber, hiding: Hiding) {
  expect play_to_a_win(mazes.numbered(number), Game(hiding)).is_won()
}
