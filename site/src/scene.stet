// Works out which hands the camera sees, and where each goes on the stage.
import math { pi }
import ./anatomy { digit, frame }
import ./camera { Camera }
import ./geometry { Placement, Point }
import ./maze { Finger, Maze, Passage, Pose, first_pose }
import ./numbering
import ./treasures { Hiding, Treasure }

// The stage's origin is its middle, and it shows at least this much each way.
pub const stage_radius = 200.0

// A wide or tall window shows more, so hands are kept out to this distance.
const farthest_seen = 3.5 * stage_radius
const ancestors_shown = 3
const smallest_scale = 0.013

// A hand and all that grows from it lie within this distance of its wrist.
const hand_reach = 380.0

// A hand in the endless tree. `lineage` has its last twelve fingers as digits in base 5, which
// is enough to tell it from any other hand at its depth that's in sight.
pub data Hand { pose: Pose, passage: Passage? = none, depth: Int = 0, lineage: Int = 0 }

const lineages = 5.pow(12)

fn Hand.child(self, maze: Maze, finger: Finger) -> Hand {
  claim result.pose == maze.next(@pose, finger)
    and result.passage == Passage { from: @pose, finger }

  Hand {
    pose: maze.next(@pose, finger),
    passage: Passage { from: @pose, finger },
    depth: @depth + 1,
    lineage: (@lineage * 5 + Int(finger)) % lineages,
  }
}

pub fn Hand.id(self) -> Int { @depth * lineages + @lineage }

// The stage walks the maze for itself, and has to end up where the game does.
fn hand_after(maze: Maze, fingers: [Finger]) -> Hand {
  claim result.pose == maze.end_of(first_pose, fingers) and result.depth == fingers.size

  var hand = Hand { pose: first_pose }
  for finger in fingers { hand = hand.child(maze, finger) }
  hand
}

// `mist` runs from 0 to 1, and veils everything that was painted before this hand.
pub data Sprite { hand: Hand, placement: Placement, mist: F64 = 0.0 }

// Returns the hands in the order to paint them. Each hand on the camera's rail comes after its
// parent and its siblings, with a mist between, so that the ones left behind fade away.
pub fn sprites(maze: Maze, camera: Camera) -> List<Sprite> {
  first = max(camera.level() - ancestors_shown, 0)
  var hand = hand_after(maze, camera.rail[..first]), placement = place_on_stage(maze, camera, first)
  var painted = List<Sprite>()
  loop {
    behind = camera.depth - F64(hand.depth)
    mist = if hand.depth == first { 0.0 } else { min(behind + 1.0, 1.0) }
    onward = if behind > 0.0 { camera.rail.get(hand.depth) } else { none }
    growth = Growth {
      smallest: smallest_scale * (1.0 + 4.0 * max(behind, 0.0)),
      sway: sway(camera),
    }

    growth.paint(maze, edit painted, Sprite { hand, placement, mist }, except: onward)

    finger = onward else return painted
    placement = placement.nest(digit(hand.pose, finger).socket)
    hand = hand.child(maze, finger)
  }
}

// The hands wave by this angle as the camera passes, and are still whenever it's at rest.
fn sway(camera: Camera) -> F64 {
  turn = (camera.depth - camera.depth.floor()) * pi
  9.0 * turn.sin() * (2.0 * turn).sin()
}

data Growth { smallest: F64, sway: F64 }

fn Growth.paint(
  self,
  maze: Maze,
  edit painted: List<Sprite>,
  sprite: Sprite,
  except: Finger? = none,
) {
  painted.push(sprite)
  for finger in Finger.all {
    if except == finger { continue }
    placement = @sprout(sprite, finger) else continue
    @paint(maze, edit painted, Sprite { hand: sprite.hand.child(maze, finger), placement })
  }
}

// Places the hand on a fingertip, unless it's out of sight. The smallest ones swell from nothing.
fn Growth.sprout(self, parent: Sprite, finger: Finger) -> Placement? {
  socket = digit(parent.hand.pose, finger).socket
  ripeness = (parent.placement.scale * socket.scale / @smallest - 1.0) * 2.0
  if ripeness <= 0.0 { return none }

  full = parent.placement.nest(socket)
  if full.origin.length() - hand_reach * full.scale > farthest_seen { return none }
  Placement { ..full, angle: full.angle + @sway, scale: full.scale * min(ripeness, 1.0) }
}

// Places the hand at this depth of the rail, by working outward from the one that the camera is in.
fn place_on_stage(maze: Maze, camera: Camera, depth: Int) -> Placement {
  var pose = maze.pose_after(camera.rail[..depth]), inner = Placement {}
  for finger in camera.rail[depth..camera.level()] {
    inner = inner.nest(digit(pose, finger).socket)
    pose = maze.next(pose, finger)
  }

  window = match camera.rail.get(camera.level()) {
    some(finger) => frame_between(maze, pose, finger, camera.depth - camera.depth.floor())
    none => frame(pose)
  }

  Placement { scale: stage_radius }.nest(inner.nest(window).inverse())
}

// The frame partway from a hand to the one on its finger. It shrinks at a steady rate, and pans in
// step with its size, so that the smaller hand never leaves it.
fn frame_between(maze: Maze, pose: Pose, finger: Finger, share: F64) -> Placement {
  from = frame(pose)
  to = digit(pose, finger).socket.nest(frame(maze.next(pose, finger)))
  scale = from.scale * (to.scale / from.scale).pow(share)
  panned = (from.scale - scale) / (from.scale - to.scale)
  Placement {
    origin: from.origin + (to.origin - from.origin) * panned,
    angle: to.angle * share,
    scale,
  }
}

// Where a pose is on the stage when the camera rests on it.
pub fn at_rest(pose: Pose) -> Placement {
  Placement { scale: stage_radius }.nest(frame(pose).inverse())
}

// How far a point of the stage is from a finger of the resting hand, its number or its little hand.
pub fn distance_to_finger(
  maze: Maze,
  pose: Pose,
  finger: Finger,
  point: Point,
  worn: Treasure?,
) -> F64 {
  shape = digit(pose, finger)
  on_little_hand = at_rest(pose).nest(shape.socket).inverse().apply(point)
  if anatomy.covers(maze.next(pose, finger), on_little_hand) { return 0.0 }

  along = [
    shape.curve.at(0.6), shape.socket.apply(Point(0.0, -60.0)),
    shape.socket.apply(Point(0.0, -170.0)), numbering.spot(pose, finger, worn),
  ]
  along.map(it => at_rest(pose).apply(it).distance_to(point)).min() else F64.infinity()
}

pub fn nearest_finger(maze: Maze, pose: Pose, point: Point, worn: Treasure? = none) -> Finger {
  Finger.all.min_by(finger => distance_to_finger(maze, pose, finger, point, worn)) else :thumb
}

// The same for the last hand that the camera has entered, as it's drawn at this moment.
pub fn finger_under(maze: Maze, camera: Camera, point: Point, hiding: Hiding) -> Finger {
  hand = hand_after(maze, camera.rail[..camera.level()])
  worn = if hand.passage is some(passage) { hiding.treasure_at(passage) } else { none }
  on_hand = place_on_stage(maze, camera, camera.level()).inverse().apply(point)
  nearest_finger(maze, hand.pose, at_rest(hand.pose).apply(on_hand), worn: worn)
}
