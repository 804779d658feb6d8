// The mazes that there are.
import ./maze { Maze, Pose, first_pose }

pub const original = original_maze()

fn original_maze() -> Maze {
  var children = [[first_pose; 5]; 18]
  for pose in Pose.all { children[Int(pose)] = original_children(pose) }
  Maze.checked(1, children) else panic("Maze 1 breaks a rule")
}

// The poses that grow from a pose's fingertips, from its thumb to its little finger. Saved games
// depend on every entry, so maze.tests holds them all still.
table original_children(pose: Pose) -> [Pose; 5] {
  :high_five => [:thumbs_up, :peace, :high_five, :point, :promise]
  :thumbs_up => [:thumbs_up, :peace, :high_five, :peace, :high_five]
  :peace     => [:thumbs_up, :point, :good_luck, :peace, :point]
  :good_luck => [:thumbs_up, :good_luck, :thumbs_up, :horns, :peace]
  :point     => [:promise, :point, :peace, :promise, :peace]
  :promise   => [:high_five, :okay, :promise, :high_five, :okay]
  :okay      => [:point, :okay, :point, :promise, :teacup]
  :horns     => [:love_you, :horns, :fist, :fist, :love_you]
  :fist      => [:horns, :love_you, :fist, :horns, :love_you]
  :love_you  => [:shaka, :fist, :shaka, :fist, :love_you]
  :shaka     => [:horns, :shaka, :vulcan, :love_you, :horns]
  :vulcan    => [:shaka, :beckon, :love_you, :vulcan, :love_you]
  :teacup    => [:three, :four, :three, :teacup, :four]
  :three     => [:beckon, :teacup, :three, :beckon, :four]
  :four      => [:beckon, :waiter, :four, :teacup, :beckon]
  :waiter    => [:pinch, :teacup, :waiter, :four, :teacup]
  :pinch     => [:four, :beckon, :pinch, :waiter, :four]
  :beckon    => [:four, :three, :beckon, :three, :four]
}
