import ./mazes { original }

const full_notebook: List<Passage> =
  Pose.all.flat_map(from => { Finger.all.map(finger => Passage { from, finger }) })

expect arrows(original, []).is_empty() and poses_met(original, []) == [:high_five]
expect poses_met(original, full_notebook).size == 18

test "fingers that lead to the same pose share an arrow" {
  notebook = [Passage { from: :peace, finger: :little }, Passage { from: :peace, finger: :index }]
  expect arrows(original, notebook)
    == [Arrow { from: :peace, to: :point, fingers: [:index, :little] }]
}

test "each arrow runs from its pose to the next, on the page and over no other" {
  for arrow in arrows(original, full_notebook) {
    expect arrow.curve().start.distance_to(spot(arrow.from)) < spot_radius + 4.0
    expect arrow.curve().end.distance_to(spot(arrow.to)) < spot_radius + 4.0
    for tenths in 0..=10 {
      point = arrow.curve().at(F64(tenths) / 10.0)
      expect 0.0 < point.x < width and 0.0 < point.y < height
      expect Pose.all.all(pose => point.distance_to(spot(pose)) > spot_radius)
    }
  }
}

test "a full map has ninety beads, and none hides another" {
  beads = arrows(original, full_notebook)
    .flat_map(it => List.filled_by(it.fingers.size, at => it.bead(at)))
  expect beads.size == 90
  for bead in beads {
    expect beads.count(other => other.distance_to(bead) < 13.0) == 1
  }
}
