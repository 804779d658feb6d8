// What can be reached by zooming in, and by which fingers.
import ./maze { Finger, Passage, Pose, end_of }

// This stands for the distance to a pose that can't be reached. Every real one is smaller.
const no_way = Pose.all.size

// The build fills this table. The proofs below are about its entries, and not how they were found.
const distances: List<List<Int>> = Pose.all.map(goal => distances_to(goal))

fn distance(from: Pose, goal: Pose) -> Int { distances[Int(goal)][Int(from)] }

fn distances_to(goal: Pose) -> List<Int> {
  var found = Pose.all.map(pose => if pose == goal { 0 } else { no_way })
  for _ in Pose.all {
    for pose in Pose.all {
      for finger in Finger.all {
        found[Int(pose)] = min(found[Int(pose)], found[Int(pose.next(finger))] + 1)
      }
    }
  }

  found
}

fn finger_toward(from: Pose, goal: Pose) -> Finger? {
  claim if 0 < distance(from, goal) < no_way { result is not none }

  Finger.all.first_where(finger => distance(from.next(finger), goal) == distance(from, goal) - 1)
}

// Whether a dive from `from` by these fingers ends by going through `goal`.
pub spec fn leads_to(from: Pose, fingers: [Finger], goal: Passage) -> Bool {
  fingers.last() == goal.finger and end_of(from, fingers[..fingers.size - 1]) == goal.from
}

pub fn can_reach(from: Pose, goal: Passage) -> Bool { distance(from, goal.from) < no_way }

// Whether no dives lead back from this passage to the pose that it leaves.
pub fn is_one_way(passage: Passage) -> Bool { not can_reach(passage.to(), passage) }

// Returns the fingers of a shortest dive that ends by going through `goal`.
pub fn route(from: Pose, goal: Passage) -> List<Finger> {
  proved require can_reach(from, goal)
  claim leads_to(from, result, goal)
  claim result.size == distance(from, goal.from) + 1
  claim never panics
  claim terminates

  var fingers = List<Finger>(), pose = from
  while pose != goal.from {
    decreases distance(pose, goal.from)
    invariant pose == end_of(from, fingers) and can_reach(pose, goal)
    invariant fingers.size + distance(pose, goal.from) == distance(from, goal.from)

    finger = finger_toward(pose, goal.from) else panic("the table of distances is wrong")
    fingers.push(finger)
    pose = pose.next(finger)
  }

  fingers.push(goal.finger)
  fingers
}

// Every finger that begins a shortest dive to `goal`.
pub fn best_fingers(from: Pose, goal: Passage) -> List<Finger> {
  proved require can_reach(from, goal)
  claim every finger in result {
    Passage { from, finger } == goal
      or can_reach(from.next(finger), goal)
        and route(from.next(finger), goal).size == route(from, goal).size - 1
  }

  if from == goal.from { return [goal.finger] }
  Finger.all.filter(it => distance(from.next(it), goal.from) == distance(from, goal.from) - 1)
}

// No dive reaches a passage that `can_reach` denies, and none is shorter than `route`'s.
pub proof fn no_better_route(from: Pose, fingers: [Finger], goal: Passage) {
  require leads_to(from, fingers, goal)
  claim can_reach(from, goal) and route(from, goal).size <= fingers.size

  dive_bounds_distance(from, fingers[..fingers.size - 1], goal.from)
}

pub proof fn dive_bounds_distance(from: Pose, fingers: [Finger], goal: Pose) {
  require distance(end_of(from, fingers), goal) < no_way
  claim distance(from, goal) < no_way
  claim distance(from, goal) <= fingers.size + distance(end_of(from, fingers), goal)

  if fingers.size > 0 {
    dive_bounds_distance(from, fingers[..fingers.size - 1], goal)
  }
}
