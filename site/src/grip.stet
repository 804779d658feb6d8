// While a wheel or a pinch has hold of the camera, it's the game that follows the camera.
import ./camera { Camera }
import ./maze { Finger }

// A slide of this many levels is enough to ask for the whole move.
const nudge = 0.06

pub type Move = dive(Finger) | zoom_out

// `travel` is how many levels deeper it has taken the camera, which it may have caught in flight.
pub type Grip { travel: F64 = 0.0, last_mover: Mover = :nobody }

// Who has moved the game since the gesture began.
type Mover = nobody | gesture | other

pub fn Grip.new() -> Grip { Grip {} }

// A button, a key or another tab has moved the game, and that move stands when this lets go.
pub fn Grip.give_way(edit self) { @last_mover = :other }

// Slides the camera, and returns a move if that brings it to the next hand.
pub fn Grip.slide(
  edit self,
  edit camera: Camera,
  trail: [Finger],
  levels: F64,
  aim: Finger,
) -> Move? {
  // A camera that's landing after a step out is still on the old finger, so it lands first.
  is_landing = @last_mover != :gesture and @travel <= 0.0 and 0.0 < lead(camera, trail) < 0.5
  if is_landing and levels > 0.0 and aim != camera.rail[trail.size] {
    camera = Camera(trail)
    @travel = 0.0
  }

  depth_before = camera.depth
  camera.slide(levels, aim)
  @travel += camera.depth - depth_before
  if lead(camera, trail).abs() < 1.0 { return none }

  @last_mover = :gesture
  move_toward(camera, trail)
}

// A short slide makes one move, and a long one ends at the nearest hand.
pub fn Grip.release(self, camera: Camera, trail: [Finger]) -> Move? {
  wants_move = match @last_mover {
    :nobody => @travel.abs() > nudge and lead(camera, trail) * @travel.sign() > nudge
    :gesture => lead(camera, trail).abs() > 0.5
    :other => false
  }

  if not wants_move or camera.distance_to(trail) >= 1.0 { return none }
  move_toward(camera, trail)
}

// How much deeper the camera is than the game.
fn lead(camera: Camera, trail: [Finger]) -> F64 { camera.depth - F64(trail.size) }

fn move_toward(camera: Camera, trail: [Finger]) -> Move {
  if lead(camera, trail) > 0.0 { :dive(camera.rail[trail.size]) } else { :zoom_out }
}
