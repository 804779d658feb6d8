// What can be reached by zooming in, and by which fingers.
import ./maze { Finger, Maze, Passage, Pose, finger_bounds_distance, no_way }

fn finger_toward(maze: Maze, from: Pose, goal: Pose) -> Finger? {
  claim if 0 < maze.distance(from, goal) < no_way { result is not none }

  Finger.all.first_where(
    finger => maze.distance(maze.next(from, finger), goal) == maze.distance(from, goal) - 1
  )
}

// Whether a dive from `from` by these fingers ends by going through `goal`.
pub spec fn leads_to(maze: Maze, from: Pose, fingers: [Finger], goal: Passage) -> Bool {
  fingers.last() == goal.finger and maze.end_of(from, fingers[..fingers.size - 1]) == goal.from
}

pub fn can_reach(maze: Maze, from: Pose, goal: Passage) -> Bool {
  maze.distance(from, goal.from) < no_way
}

// Whether no dives lead back from this passage to the pose that it leaves.
pub fn is_one_way(maze: Maze, passage: Passage) -> Bool {
  not can_reach(maze, passage.to(maze), passage)
}

// Returns the fingers of a shortest dive that ends by going through `goal`.
pub fn route(maze: Maze, from: Pose, goal: Passage) -> List<Finger> {
  proved require can_reach(maze, from, goal)
  claim leads_to(maze, from, result, goal)
  claim result.size == maze.distance(from, goal.from) + 1
  claim never panics
  claim terminates

  var fingers = List<Finger>(), pose = from
  while pose != goal.from {
    decreases maze.distance(pose, goal.from)
    invariant pose == maze.end_of(from, fingers) and can_reach(maze, pose, goal)
    invariant fingers.size + maze.distance(pose, goal.from) == maze.distance(from, goal.from)

    finger = finger_toward(maze, pose, goal.from) else panic("the table of distances is wrong")
    fingers.push(finger)
    pose = maze.next(pose, finger)
  }

  fingers.push(goal.finger)
  fingers
}

// Every finger that begins a shortest dive to `goal`.
pub fn best_fingers(maze: Maze, from: Pose, goal: Passage) -> List<Finger> {
  proved require can_reach(maze, from, goal)
  claim every finger in result {
    Passage { from, finger } == goal
      or can_reach(maze, maze.next(from, finger), goal)
        and route(maze, maze.next(from, finger), goal).size == route(maze, from, goal).size - 1
  }

  if from == goal.from { return [goal.finger] }
  Finger.all.filter(
    it => maze.distance(maze.next(from, it), goal.from) == maze.distance(from, goal.from) - 1
  )
}

// In any maze, dives lead from High Five to every passage, and from any pose to its region's.
pub proof fn nothing_is_cut_off(maze: Maze, from: Pose, goal: Passage) {
  require from == :high_five or from.region == goal.from.region
  claim leads_to(maze, from, route(maze, from, goal), goal)
}

// No dive reaches a passage that `can_reach` denies, and none is shorter than `route`'s.
pub proof fn no_better_route(maze: Maze, from: Pose, fingers: [Finger], goal: Passage) {
  require leads_to(maze, from, fingers, goal)
  claim can_reach(maze, from, goal) and route(maze, from, goal).size <= fingers.size

  dive_bounds_distance(maze, from, fingers[..fingers.size - 1], goal.from)
}

pub proof fn dive_bounds_distance(maze: Maze, from: Pose, fingers: [Finger], goal: Pose) {
  require maze.distance(maze.end_of(from, fingers), goal) < no_way
  claim maze.distance(from, goal) < no_way
  claim maze.distance(from, goal) <= fingers.size + maze.distance(maze.end_of(from, fingers), goal)

  if fingers.last() is some(last) {
    finger_bounds_distance(maze, maze.end_of(from, fingers[..fingers.size - 1]), last, goal)
    dive_bounds_distance(maze, from, fingers[..fingers.size - 1], goal)
  }
}
