expect passage_count == 90
expect pose_after([]) == :high_five
expect pose_after([:index, :middle, :ring]) == :horns
expect pose_after([:ring, :middle, :index]) == :point

test "every pose repeats itself on one finger, and has at least two other ways on" {
  pose = each(Pose.all)
  expect children(pose).count(child => child == pose) == 1
  expect Set.of(children(pose)).size >= 3
}

// The maze that players' saves were made in, by the names that a save uses. A save holds fingers
// and not where they led, so if this disagrees with the code, it's the code that has to change.
const published_fingers = ["thumb", "index", "middle", "ring", "little"]
const published_maze = """
  high_five  thumbs_up  peace      high_five  point      promise
  thumbs_up  thumbs_up  peace      high_five  peace      high_five
  peace      thumbs_up  point      good_luck  peace      point
  good_luck  thumbs_up  good_luck  thumbs_up  horns      peace
  point      promise    point      peace      promise    peace
  promise    high_five  okay       promise    high_five  okay
  okay       point      okay       point      promise    teacup
  horns      love_you   horns      fist       fist       love_you
  fist       horns      love_you   fist       horns      love_you
  love_you   shaka      fist       shaka      fist       love_you
  shaka      horns      shaka      vulcan     love_you   horns
  vulcan     shaka      beckon     love_you   vulcan     love_you
  teacup     three      four       three      teacup     four
  three      beckon     teacup     three      beckon     four
  four       beckon     waiter     four       teacup     beckon
  waiter     pinch      teacup     waiter     four       teacup
  pinch      four       beckon     pinch      waiter     four
  beckon     four       three      beckon     three      four
  """

test "all ninety passages lead where they always have" {
  expect published_maze.lines().size == Pose.all.size
  for line in published_maze.lines() {
    names = line.words().list()
    from = json.decode<Pose>("\"{names[0]}\"")
    for at, name in published_fingers {
      finger = json.decode<Finger>("\"{name}\"")
      expect json.encode(from.next(finger)) == "\"{names[at + 1]}\""
      expect finger.number() == at + 1
    }
  }
}

test "a pose is shown by the name that it's saved under" {
  pose = each(Pose.all)
  expect pose.label.lower_ascii().replace(" ", "_") == pose.name
}
