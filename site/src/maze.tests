expect passage_count == 90
expect pose_after([]) == :high_five
expect pose_after([:index, :middle, :ring]) == :horns
expect pose_after([:ring, :middle, :index]) == :point

test "every pose repeats itself on one finger, and has at least two other ways on" {
  pose = each(Pose.all)
  expect children(pose).count(child => child == pose) == 1
  expect Set.of(children(pose)).size >= 3
}
