import ./anatomy { digit }
import ./first_hunts { maze_1_hiding }
import ./geometry { Point }
import ./mazes { original }
import ./scene

// A slide, in hundredths of a level.
type Slide = Int where -100 <= it <= 100

// How long the camera has been flying, in fiftieths of a second.
type Frames = Int where 0 <= it <= 50

// The camera a moment after a move from one trail to another.
fn in_flight(from: [Finger], to: [Finger], frames: Frames) -> Camera {
  var camera = Camera(from)
  for _ in 0..=frames { camera.fly(to, 0.02) }
  camera
}

fn make(move: Move?, edit trail: List<Finger>) {
  match move {
    some(:dive(finger)) => trail.push(finger)
    some(:zoom_out) => _ = trail.pop() else panic("it zoomed out of the first hand")
    none => {}
  }
}

test "a tremble makes no move, wherever the camera is in its flight" (
  trail: List<Finger>,
  finger: Finger,
  frames: Frames,
  slides: List<Slide>,
) {
  (from, to) = each((copy trail, trail + [finger]), (trail + [finger], copy trail))
  var camera = in_flight(from, to, frames), grip = Grip()
  for slide in slides {
    // These add up to 0.04 of a level at most.
    expect grip.slide(edit camera, to, F64(slide) / F64(2500 * slides.size), finger) is none
  }

  expect grip.release(camera, to) is none
}

test "a gesture that ends over halfway to the next hand goes there, however it wandered" (
  slides: List<Slide>,
  aim: Finger,
) {
  var trail = List.filled(each(0, 1, 5), Finger.middle)
  var camera = Camera(trail), grip = Grip()
  for slide in slides {
    move = grip.slide(edit camera, trail, F64(slide) / 100.0, aim)
    make(move, edit trail)
  }

  if camera.distance_to(trail) > 0.5 {
    make(grip.release(camera, trail), edit trail)
    expect camera.distance_to(trail) < 0.5
  }
}

test "while the camera flies out, a gesture dives into the hand that's drawn under it" (
  trail: List<Finger>,
  left: Finger,
  wanted: Finger,
  frames: Frames,
) {
  var camera = in_flight(trail + [left], trail, frames), grip = Grip(), played = copy trail
  here = scene.sprites(original, camera).last_where(it => it.hand.depth == trail.size)
    else panic("no hand")
  palm = here.placement.nest(digit(here.hand.pose, wanted).socket).apply(Point(0.0, -100.0))

  // While the hand that was left still fills the stage, zooming in goes back to it.
  expected = if camera.distance_to(trail) >= 0.5 { left } else { wanted }

  // A pinch may close a little before it spreads.
  var levels = each(0.1, -0.001)
  while played == trail {
    aim = scene.finger_under(original, camera, palm, maze_1_hiding)
    move = grip.slide(edit camera, played, levels, aim)
    make(move, edit played)
    levels = 0.1
  }

  expect played == trail + [expected]
}
