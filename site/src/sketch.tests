import ./maze { maze_count }
import ./mazes { original }

const full_notebook: List<Passage> =
  Pose.all.flat_map(from => { Finger.all.map(finger => Passage { from, finger }) })

expect arrows(original, []).is_empty() and poses_met(original, []) == [:high_five]
expect poses_met(original, full_notebook).size == 18

test "fingers that lead to the same pose share an arrow" {
  notebook = [Passage { from: :peace, finger: :little }, Passage { from: :peace, finger: :index }]
  expect arrows(original, notebook)
    == [Arrow { from: :peace, to: :point, fingers: [:index, :little] }]
}

test "in every maze, each arrow runs from its pose to the next, on the page and over no other" {
  set_time_limit(120s)
  for number in 1..=maze_count {
    maze = mazes.numbered(number)
    spots = Pose.all.map(pose => spot(maze, pose))
    expect spots.all(it => spots.count(other => other.distance_to(it) < 2.0 * spot_radius) == 1)
    for arrow in arrows(maze, full_notebook) {
      curve = arrow.curve(maze)
      expect curve.start.distance_to(spot(maze, arrow.from)) < spot_radius + 4.0
      expect curve.end.distance_to(spot(maze, arrow.to)) < spot_radius + 4.0
      for tenths in 0..=10 {
        point = curve.at(F64(tenths) / 10.0)
        expect 0.0 < point.x < width and 0.0 < point.y < height
        expect spots.all(it => point.distance_to(it) > spot_radius)
      }
    }
  }
}

test "every maze's full map has 18 poses, two to five one-way arrows, and 90 beads that all show" {
  set_time_limit(120s)
  for number in 1..=maze_count {
    maze = mazes.numbered(number)
    drawn = arrows(maze, full_notebook)
    expect poses_met(maze, full_notebook).size == 18
    expect 2 <= drawn.count(it => it.is_one_way(maze)) <= 5

    beads = drawn.flat_map(it => List.filled_by(it.fingers.size, at => it.bead(maze, at)))
    expect beads.size == 90
    for bead in beads {
      expect beads.count(other => other.distance_to(bead) < 13.0) == 1
      expect 6.5 < bead.x < width - 6.5 and 6.5 < bead.y < height - 6.5
    }
  }
}
