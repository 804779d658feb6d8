// The maze of poses. There is only one, so whatever a player learns of it stays true.
import json { Json }

pub table Finger | label: Str {
  thumb          | "thumb"
  index          | "index finger"
  middle         | "middle finger"
  ring           | "ring finger"
  little         | "little finger"
}

// Fingers are numbered as a pianist's are, from 1 for the thumb.
pub fn Finger.number(self) -> Int { Int(self) + 1 }

// A dive can pass from a region to a later one, and never to an earlier one.
pub table Region | label: Str {
  schoolyard     | "Schoolyard"
  rock_show      | "Rock Show"
  tea_party      | "Tea Party"
}

pub table Pose | label: Str  | region: Region {
  high_five    | "High Five" | :schoolyard
  thumbs_up    | "Thumbs Up" | :schoolyard
  peace        | "Peace"     | :schoolyard
  good_luck    | "Good Luck" | :schoolyard
  point        | "Point"     | :schoolyard
  promise      | "Promise"   | :schoolyard
  okay         | "Okay"      | :schoolyard
  horns        | "Horns"     | :rock_show
  fist         | "Fist"      | :rock_show
  love_you     | "Love You"  | :rock_show
  shaka        | "Shaka"     | :rock_show
  vulcan       | "Vulcan"    | :rock_show
  teacup       | "Teacup"    | :tea_party
  three        | "Three"     | :tea_party
  four         | "Four"      | :tea_party
  waiter       | "Waiter"    | :tea_party
  pinch        | "Pinch"     | :tea_party
  beckon       | "Beckon"    | :tea_party
}

pub Finger is Json
pub Pose is Json

pub const first_pose = Pose.high_five

// The poses that grow from a pose's fingertips, from its thumb to its little finger. Saved games
// depend on every entry, so maze.tests holds them all still.
table children(pose: Pose) -> [Pose; 5] {
  :high_five => [:thumbs_up, :peace, :high_five, :point, :promise]
  :thumbs_up => [:thumbs_up, :peace, :high_five, :peace, :high_five]
  :peace     => [:thumbs_up, :point, :good_luck, :peace, :point]
  :good_luck => [:thumbs_up, :good_luck, :thumbs_up, :horns, :peace]
  :point     => [:promise, :point, :peace, :promise, :peace]
  :promise   => [:high_five, :okay, :promise, :high_five, :okay]
  :okay      => [:point, :okay, :point, :promise, :teacup]
  :horns     => [:love_you, :horns, :fist, :fist, :love_you]
  :fist      => [:horns, :love_you, :fist, :horns, :love_you]
  :love_you  => [:shaka, :fist, :shaka, :fist, :love_you]
  :shaka     => [:horns, :shaka, :vulcan, :love_you, :horns]
  :vulcan    => [:shaka, :beckon, :love_you, :vulcan, :love_you]
  :teacup    => [:three, :four, :three, :teacup, :four]
  :three     => [:beckon, :teacup, :three, :beckon, :four]
  :four      => [:beckon, :waiter, :four, :teacup, :beckon]
  :waiter    => [:pinch, :teacup, :waiter, :four, :teacup]
  :pinch     => [:four, :beckon, :pinch, :waiter, :four]
  :beckon    => [:four, :three, :beckon, :three, :four]
}

// This takes nothing but a pose and a finger, so the same two always lead to the same pose.
pub fn Pose.next(self, finger: Finger) -> Pose { children(self)[Int(finger)] }

// The passages between regions go one way.
claim every pose: Pose {
  every finger: Finger { Int(pose.next(finger).region) >= Int(pose.region) }
}

// One finger of one pose.
pub data Passage { from: Pose, finger: Finger }
pub Passage is Json

pub fn Passage.to(self) -> Pose { @from.next(@finger) }

pub const passage_count = Pose.all.size * Finger.all.size

// The pose that a dive from `start` ends at.
pub spec fn end_of(start: Pose, fingers: [Finger]) -> Pose {
  last = fingers.last() else return start
  end_of(start, fingers[..fingers.size - 1]).next(last)
}

// The pose of the hand that these fingers lead to from the first hand.
pub fn pose_after(fingers: [Finger]) -> Pose {
  claim result == end_of(first_pose, fingers)

  var pose = first_pose
  for finger in fingers { pose = pose.next(finger) }
  pose
}

// The passages that these fingers go through from the first hand.
pub fn passages_along(fingers: [Finger]) -> List<Passage> {
  claim result.size == fingers.size
  claim every at in 0..fingers.size {
    result[at] == Passage { from: end_of(first_pose, fingers[..at]), finger: fingers[at] }
  }

  var passages = List<Passage>(), from = first_pose
  for finger in fingers {
    passages.push(Passage { from, finger })
    from = from.next(finger)
  }

  passages
}
