import ./mazes { original }

expect route(original, :peace, Passage { from: :peace, finger: :ring }) == [:ring]

expect route(original, :high_five, Passage { from: :teacup, finger: :thumb })
  == [:little, :index, :little, :thumb]

test "everything can be reached from the first hand" {
  expect can_reach(original, maze.first_pose, Passage { from: each(Pose.all), finger: :thumb })
}

test "a pose reaches all of its own region and the later ones, and nothing else" {
  for from in Pose.all {
    for goal in Pose.all {
      is_onward = Int(goal.region) >= Int(from.region)
      expect can_reach(original, from, Passage { from: goal, finger: :index }) == is_onward
    }
  }
}
