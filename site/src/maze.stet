// The poses, and what makes a maze of them.
import json { Json }

pub table Finger | label: Str {
  thumb          | "thumb"
  index          | "index finger"
  middle         | "middle finger"
  ring           | "ring finger"
  little         | "little finger"
}

// Fingers are numbered as a pianist's are, from 1 for the thumb.
pub fn Finger.number(self) -> Int { Int(self) + 1 }

// A dive can pass from a region to a later one, and never to an earlier one.
pub table Region | label: Str {
  schoolyard     | "Schoolyard"
  rock_show      | "Rock Show"
  tea_party      | "Tea Party"
}

pub table Pose | label: Str  | region: Region {
  high_five    | "High Five" | :schoolyard
  thumbs_up    | "Thumbs Up" | :schoolyard
  peace        | "Peace"     | :schoolyard
  good_luck    | "Good Luck" | :schoolyard
  point        | "Point"     | :schoolyard
  promise      | "Promise"   | :schoolyard
  okay         | "Okay"      | :schoolyard
  horns        | "Horns"     | :rock_show
  fist         | "Fist"      | :rock_show
  love_you     | "Love You"  | :rock_show
  shaka        | "Shaka"     | :rock_show
  vulcan       | "Vulcan"    | :rock_show
  teacup       | "Teacup"    | :tea_party
  three        | "Three"     | :tea_party
  four         | "Four"      | :tea_party
  waiter       | "Waiter"    | :tea_party
  pinch        | "Pinch"     | :tea_party
  beckon       | "Beckon"    | :tea_party
}

pub Finger is Json
pub Pose is Json

pub const first_pose = Pose.high_five

pub const maze_count = 999
pub type MazeNumber = Int where 1 <= it <= maze_count

// This stands for the distance to a pose that can't be reached. Every real one is smaller.
pub const no_way = Pose.all.size

// For each pose, the ones that grow from its fingertips, from its thumb to its little finger.
pub type Children = [[Pose; 5]; 18]

// A column and a row of the map's honeycomb. Each row uses every other column.
pub type Cell = (Int, Int)
pub type Cells = [Cell; 18]

// For each goal, the fewest dives to it from each pose.
type Distances = [[Int; 18]; 18]

// A maze never changes, so whatever a player learns of it stays true.
pub type Maze {
  pub readonly number: MazeNumber,
  pub readonly cells: Cells,
  children: Children,
  distances: Distances,
}
  claim every goal: Pose {
    every from: Pose {
      is_true_distance(@children, @distances[Int(goal)], from, goal)
    }
  }
  claim is_connected(@distances)
  claim never_goes_back(@children)

// Returns none if these passages break a rule, so nothing relies on how they were chosen.
pub fn Maze.checked(number: MazeNumber, cells: Cells, children: Children) -> Maze? {
  distances = measure(children)
  if are_true_distances(children, distances)
      and is_connected(distances)
      and never_goes_back(children) {
    return Maze { number, cells, children, distances }
  }

  none
}

fn measure(children: Children) -> Distances {
  var distances = [[no_way; 18]; 18]
  for goal in Pose.all {
    edit found = distances[Int(goal)]
    found[Int(goal)] = 0
    var dives = 0
    while found.has(dives) {
      for from, grown in children {
        if found[from] == no_way and grown.any(it => found[Int(it)] == dives) {
          found[from] = dives + 1
        }
      }

      dives += 1
    }
  }

  distances
}

fn are_true_distances(children: Children, distances: Distances) -> Bool {
  Pose.all.all(goal => {
    Pose.all.all(from => is_true_distance(children, distances[Int(goal)], from, goal))
  })
}

// A pose is one dive farther from the goal than the nearest of its children is.
fn is_true_distance(children: Children, away: [Int; 18], from: Pose, goal: Pose) -> Bool {
  (here, grown) = (away[Int(from)], children[Int(from)])
  if from == goal { return here == 0 }
  if here == no_way {
    return Finger.all.all(it => away[Int(grown[Int(it)])] == no_way)
  }

  0 < here < no_way
    and Finger.all.all(it => away[Int(grown[Int(it)])] >= here - 1)
    and Finger.all.any(it => away[Int(grown[Int(it)])] == here - 1)
}

// Dives lead from the first pose to every other, and from each to the rest of its region.
fn is_connected(distances: Distances) -> Bool {
  Pose.all.all(goal => {
    away = distances[Int(goal)]
    away[Int(first_pose)] < no_way
      and Pose.all.all(from => from.region != goal.region or away[Int(from)] < no_way)
  })
}

fn never_goes_back(children: Children) -> Bool {
  Pose.all.all(from => children[Int(from)].all(to => Int(to.region) >= Int(from.region)))
}

// This takes nothing but a pose and a finger, so in one maze those always lead to the same pose.
pub fn Maze.next(self, pose: Pose, finger: Finger) -> Pose {
  // The passages between regions go one way.
  claim Int(result.region) >= Int(pose.region)

  @children[Int(pose)][Int(finger)]
}

pub fn Maze.distance(self, from: Pose, goal: Pose) -> Int { @distances[Int(goal)][Int(from)] }

// No finger comes more than one dive nearer to a goal, or brings back one that's out of reach.
pub proof fn finger_bounds_distance(maze: Maze, from: Pose, finger: Finger, goal: Pose) {
  claim if maze.distance(maze.next(from, finger), goal) < no_way {
    maze.distance(from, goal) < no_way
      and maze.distance(from, goal) <= maze.distance(maze.next(from, finger), goal) + 1
  }

  spec away = maze.distances[Int(goal)]
  prove is_true_distance(maze.children, away, from, goal)
  prove is_true_distance(maze.children, away, maze.next(from, finger), goal)
}

// One finger of one pose.
pub data Passage { from: Pose, finger: Finger }
pub Passage is Json

pub fn Passage.to(self, maze: Maze) -> Pose { maze.next(@from, @finger) }

pub const passage_count = Pose.all.size * Finger.all.size

// The pose that a dive from `start` ends at.
pub spec fn Maze.end_of(self, start: Pose, fingers: [Finger]) -> Pose {
  last = fingers.last() else return start
  @next(@end_of(start, fingers[..fingers.size - 1]), last)
}

// The pose of the hand that these fingers lead to from the first hand.
pub fn Maze.pose_after(self, fingers: [Finger]) -> Pose {
  claim result == @end_of(first_pose, fingers)

  var pose = first_pose
  for finger in fingers { pose = @next(pose, finger) }
  pose
}

// The passages that these fingers go through from the first hand.
pub fn Maze.passages_along(self, fingers: [Finger]) -> List<Passage> {
  claim result.size == fingers.size
  claim every at in 0..fingers.size {
    result[at] == Passage { from: @end_of(first_pose, fingers[..at]), finger: fingers[at] }
  }

  var passages = List<Passage>(), from = first_pose
  for finger in fingers {
    passages.push(Passage { from, finger })
    from = @next(from, finger)
  }

  passages
}
