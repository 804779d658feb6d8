// Turns taps, pinches and the wheel on the stage into moves.
import extra/gestures { Motion }
import ./camera_rig
import ./double_clicks
import ./geometry { Point }
import ./maze { Finger }
import ./play
import ./saving
import ./scene

// A tap farther than this from every finger is a miss.
const tap_reach = 60.0

// Taps wait until the camera has nearly landed, since they're aimed at the hand as it is at rest.
const most_lag_for_a_tap = 0.12

// A pinch that magnifies this much goes from one hand to the next.
const zoom_per_level = 3.0

var pointers = gestures.Pointers.new()
var hover: Point? = none

// Whether the scroll that's under way began in another maze.
var is_scroll_dropped = false

// A gesture mustn't make a move in a maze that it wasn't meant for. Letting go of the camera isn't
// enough, since the fingers that are still down, or the rest of a scroll, would take hold again.
task drop_gesture {
  restart on saving.maze_change_count

  camera_rig.let_go()
  @pointers = gestures.Pointers.new()
  @is_scroll_dropped = turn_wheel.running
}

// The finger that a click would take.
pub live aim = finger_at(try @hover)

fn finger_at(point: Point) -> Finger? {
  finger = scene.nearest_finger(play.maze, play.pose, point, worn: play.worn)
  is_near = scene.distance_to_finger(play.maze, play.pose, finger, point, play.worn) <= tap_reach
  if is_near and camera_rig.lag <= most_lag_for_a_tap { finger } else { none }
}

// The stage's square is centered in its element, and is as large as fits.
fn on_stage(x: F64, y: F64, event: PointerEvent) -> Point {
  from_middle = Point(x - event.width / 2.0, y - event.height / 2.0)
  from_middle * (2.0 * scene.stage_radius / max(min(event.width, event.height), 1.0))
}

pub fn press(event: PointerEvent) {
  if event.button == 0 { @pointers.press(event) }
}

pub fn move(event: PointerEvent) {
  if not event.touch { @hover = on_stage(event.x, event.y, event) }
  motion = @pointers.move(event) else return
  if motion.pointer_count > 1 { zoom(motion, event) }
}

pub fn lift(event: PointerEvent) {
  is_tap = @pointers.lift(event)
  camera_rig.release()
  if not is_tap { return }

  finger = finger_at(on_stage(event.x, event.y, event)) else return
  if double_clicks.allow_dive(event) { play.dive(finger) }
}

pub fn cancel(event: PointerEvent) {
  @pointers.cancel(event)
  camera_rig.let_go()
}

pub fn leave() { @hover = none }

// A wheel never says that it has stopped, so a pause counts as letting go.
pub action turn_wheel(event: PointerEvent) {
  restart if running

  if not @is_scroll_dropped { zoom(gestures.wheel(event, always_zooms: true), event) }
  await sleep(160ms)
  @is_scroll_dropped = false
  camera_rig.release()
}

fn zoom(motion: Motion, event: PointerEvent) {
  toward = scene.finger_under(
    play.maze,
    camera_rig.camera,
    on_stage(motion.x, motion.y, event),
    play.hiding,
  )
  camera_rig.slide(motion.scale.ln() / zoom_per_level.ln(), toward)
}
