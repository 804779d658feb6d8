// While a wheel or a pinch has hold of the camera, it's the game that follows the camera.
import ./camera { Camera }
import ./maze { Finger }

// A slide of this many levels is enough to ask for the whole move.
const nudge = 0.06

pub type Move = dive(Finger) | zoom_out

// `travel` is how many levels deeper it has taken the camera, which it may have caught in flight.
// `depth` is where it found the game, or last moved it to.
pub type Grip { depth: Int, travel: F64 = 0.0, has_made_move: Bool = false }

pub fn Grip.new(trail: [Finger]) -> Grip { Grip { depth: trail.size } }

// Slides the camera, and returns a move if that brings it to the next hand.
pub fn Grip.slide(
  edit self,
  edit camera: Camera,
  trail: [Finger],
  levels: F64,
  aim: Finger,
) -> Move? {
  depth_before = camera.depth
  camera.slide(levels, aim)
  @travel += camera.depth - depth_before
  if lead(camera, trail).abs() < 1.0 { return none }

  @has_made_move = true
  @depth = camera.level()
  move_toward(camera, trail)
}

// A short slide makes one move, and a long one ends at the nearest hand.
pub fn Grip.release(self, camera: Camera, trail: [Finger]) -> Move? {
  // A button, a key or another tab has moved the game meanwhile, and that move stands.
  if @depth != trail.size or camera.distance_to(trail) >= 1.0 { return none }

  wants_move = if @has_made_move {
    lead(camera, trail).abs() > 0.5
  } else {
    @travel.abs() > nudge and lead(camera, trail) * @travel.sign() > nudge
  }

  if wants_move { move_toward(camera, trail) } else { none }
}

// How much deeper the camera is than the game.
fn lead(camera: Camera, trail: [Finger]) -> F64 { camera.depth - F64(trail.size) }

fn move_toward(camera: Camera, trail: [Finger]) -> Move {
  if lead(camera, trail) > 0.0 { :dive(camera.rail[trail.size]) } else { :zoom_out }
}
