import ./mazes { original }

expect passage_count == 90
expect original.pose_after([]) == :high_five
expect original.pose_after([:index, :middle, :ring]) == :horns
expect original.pose_after([:ring, :middle, :index]) == :point

test "every pose repeats itself on one finger, and has at least two other ways on" {
  pose = each(Pose.all)
  expect original.children[Int(pose)].count(child => child == pose) == 1
  expect Set.of(original.children[Int(pose)]).size >= 3
}

// The maze that players' saves were made in, by the names that a save uses. A save holds fingers
// and not where they led, so if this disagrees with the code, it's the code that has to change.
const published_fingers = ["thumb", "index", "middle", "ring", "little"]
const published_maze = """
  high_five  thumbs_up  peace      high_five  point      promise
  thumbs_up  thumbs_up  peace      high_five  peace      high_five
  peace      thumbs_up  point      good_luck  peace      point
  good_luck  thumbs_up  good_luck  thumbs_up  horns      peace
  point      promise    point      peace      promise    peace
  promise    high_five  okay       promise    high_five  okay
  okay       point      okay       point      promise    teacup
  horns      love_you   horns      fist       fist       love_you
  fist       horns      love_you   fist       horns      love_you
  love_you   shaka      fist       shaka      fist       love_you
  shaka      horns      shaka      vulcan     love_you   horns
  vulcan     shaka      beckon     love_you   vulcan     love_you
  teacup     three      four       three      teacup     four
  three      beckon     teacup     three      beckon     four
  four       beckon     waiter     four       teacup     beckon
  waiter     pinch      teacup     waiter     four       teacup
  pinch      four       beckon     pinch      waiter     four
  beckon     four       three      beckon     three      four
  """

test "all ninety passages lead where they always have" {
  expect published_maze.lines().size == Pose.all.size
  for line in published_maze.lines() {
    names = line.words().list()
    from = json.decode<Pose>("\"{names[0]}\"")
    for at, name in published_fingers {
      finger = json.decode<Finger>("\"{name}\"")
      expect json.encode(original.next(from, finger)) == "\"{names[at + 1]}\""
      expect finger.number() == at + 1
    }
  }
}

test "a pose is shown by the name that it's saved under" {
  pose = each(Pose.all)
  expect pose.label.lower_ascii().replace(" ", "_") == pose.name
}

test "passages that break a rule make no maze" {
  (from, finger, to) = each(
    (Pose.fist, Finger.thumb, Pose.peace),      // This goes back a region.
    (Pose.good_luck, Finger.ring, Pose.peace),  // Nothing else leads to the Rock Show.
    (Pose.shaka, Finger.middle, Pose.horns),    // Nothing else leads to Vulcan.
  )
  var children = copy original.children
  children[Int(from)][Int(finger)] = to
  expect Maze.checked(2, original.cells, children) is none
}

test "a pose that can't reach the rest of its region makes no maze" {
  var children = copy original.children
  children[Int(Pose.pinch)] = [Pose.pinch; 5]
  expect Maze.checked(2, original.cells, children) is none
}
