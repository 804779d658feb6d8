import ./maze { maze_count }
import ./mazes { original }

const full_notebook: List<Passage> =
  Pose.all.flat_map(from => { Finger.all.map(finger => Passage { from, finger }) })

expect arrows(original, []).is_empty() and poses_met(original, []) == [:high_five]
expect poses_met(original, full_notebook).size == 18

test "fingers that lead to the same pose share an arrow" {
  notebook = [Passage { from: :peace, finger: :little }, Passage { from: :peace, finger: :index }]
  expect arrows(original, notebook)
    == [Arrow { from: :peace, to: :point, fingers: [:index, :little] }]
}

// An arrow ends at a spot's rim, or just under its name.
fn is_at_spot(from_middle: Point) -> Bool {
  from_middle.length() < spot_radius + 4.0
    or from_middle.x.abs() < spot_radius and 35.0 < from_middle.y < 37.0
}

test "in every maze, each arrow runs from its pose to the next, on the page and over no other" {
  set_time_limit(120s)
  for number in 1..=maze_count {
    maze = mazes.numbered(number)
    spots = Pose.all.map(pose => spot(maze, pose))
    expect spots.all(it => spots.count(other => other.distance_to(it) < 2.0 * spot_radius) == 1)
    for arrow in arrows(maze, full_notebook) {
      curve = arrow.curve(maze)
      expect is_at_spot(curve.start - spot(maze, arrow.from))
      expect is_at_spot(curve.end - spot(maze, arrow.to))
      for tenths in 0..=10 {
        point = curve.at(F64(tenths) / 10.0)
        expect 0.0 < point.x < width and 0.0 < point.y < height
        expect spots.all(it => point.distance_to(it) > spot_radius)
      }
    }
  }
}

test "every maze's full map has 18 poses, two to five one-way arrows, and 90 beads that all show" {
  set_time_limit(120s)
  for number in 1..=maze_count {
    maze = mazes.numbered(number)
    drawn = arrows(maze, full_notebook)
    expect poses_met(maze, full_notebook).size == 18
    expect 2 <= drawn.count(it => it.is_one_way(maze)) <= 5

    beads = drawn.flat_map(it => List.filled_by(it.fingers.size, at => it.bead(maze, at)))
    expect beads.size == 90
    for bead in beads {
      expect beads.count(other => other.distance_to(bead) < 13.0) == 1
      expect 6.5 < bead.x < width - 6.5 and 6.5 < bead.y < height - 6.5
    }
  }
}

// Whether a dot of paint touches a box that has room for the longest name in a wide font.
fn touches_a_name(spots: [Point], dot: Point, radius: F64) -> Bool {
  spots.any(it => {
    (dot.x - it.x).abs() < 38.0 + radius and 14.0 - radius < dot.y - it.y < 30.5 + radius
  })
}

test "in every maze, no trail, arrowhead or bead touches a name" {
  set_time_limit(120s)
  for number in 1..=maze_count {
    maze = mazes.numbered(number)
    spots = Pose.all.map(pose => spot(maze, pose))
    for arrow in arrows(maze, full_notebook) {
      curve = arrow.curve(maze)
      for tenths in 0..=10 {
        expect not touches_a_name(spots, curve.at(F64(tenths) / 10.0), 5.0)
      }

      for at in 0..arrow.fingers.size {
        expect not touches_a_name(spots, arrow.bead(maze, at), 6.5)
      }

      for corner in arrow.head(maze).words().list().filter_map(it => it.to_float()).chunks(2) {
        expect not touches_a_name(spots, Point(corner[0], corner[1]), 2.0)
      }
    }
  }
}
