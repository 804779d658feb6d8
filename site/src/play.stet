// The game in progress, which is saved after every move, and the camera that follows it.
import storage
import widgets/toasts
import ./camera { Camera }
import ./game { Game }
import ./maze { Finger }
import ./sound
import ./treasures

live saved = storage.slot("game", Game())

pub live current = @saved.value
pub live pose = @current.pose()
pub live depth = @current.trail.size
pub live hiding = @current.hiding
pub live request = @current.request()

// A move takes effect at once and the camera catches up, so no move has to wait for another.
pub var viewpoint = Camera(@saved.value.trail)
pub live camera_lag = @viewpoint.distance_to(@current.trail)
pub live has_arrived = @viewpoint.is_at(@current.trail)

pub fn dive(finger: Finger) {
  prize = @saved.change(it => it.dive(finger))
  sound.dive(finger)
  if prize is some(treasure) {
    toasts.show("You found the {treasure.name}!", kind: :success)
    sound.fanfare()
  }
}

// The button, the key, the wheel and a pinch all come here, and go back by just one finger.
pub fn zoom_out() {
  claim Game.zoom_out called
  claim never uses Game.zoom_out_to except [Game.zoom_out]

  if @current.trail.last() is some(finger) { sound.retrace(finger) }
  @saved.change(it => it.zoom_out())
}

pub fn zoom_out_to(level: Int) {
  if @current.trail.get(level) is some(finger) { sound.retrace(finger) }
  @saved.change(it => it.zoom_out_to(level))
}

pub fn hunt_again() {
  places = treasures.hide(Random.below(1 << 32))
  @saved.change(it => it.hunt_again(places))
}

pub fn start_over() { @saved.set(Game()) }

// While a wheel or a pinch has hold of the camera, it's the game that follows the camera.
// `travel` is how many levels it has gone in, less those that it has gone out. `depth` is where it
// found the game, or last moved it to.
data Grip { depth: Int, travel: F64 = 0.0, has_made_move: Bool = false }

var grip: Grip? = none

// How much deeper the camera is than the game.
live lead = @viewpoint.depth - F64(@depth)

// A slide of this many levels is enough to ask for the whole move.
const nudge = 0.06

pub fn slide_camera(levels: F64, aim: Finger) {
  if levels == 0.0 or @camera_lag >= 1.0 { return }

  var held = @grip else Grip { depth: @depth }
  held.travel += levels
  @viewpoint.slide(levels, aim)
  if @lead.abs() >= 1.0 {
    move_toward_camera()
    held.has_made_move = true
    held.depth = @depth
  }

  @grip = held
}

// A short slide makes one move, and a long one ends at the nearest hand.
pub fn release_camera() {
  held = @grip.take() else return

  // A button, a key or another tab has moved the game meanwhile, and that move stands.
  if held.depth != @depth { return }

  wants_move = if held.has_made_move {
    @lead.abs() > 0.5
  } else {
    @lead * held.travel.sign() > nudge
  }

  if wants_move and @camera_lag < 1.0 { move_toward_camera() }
}

// Lets go without finishing the move, so that the camera flies back.
pub fn drop_camera() { @grip = none }

fn move_toward_camera() {
  if @lead > 0.0 { dive(@viewpoint.rail[@depth]) } else { zoom_out() }
}

task follow_the_game {
  run while not @has_arrived and @grip is none

  var last_frame = await Window.next_frame()
  loop {
    now = await Window.next_frame()
    if Window.matches_media("(prefers-reduced-motion: reduce)") {
      @viewpoint = Camera(@current.trail)
    } else {
      // A hidden tab gets no frames, so a long gap counts as a short one.
      @viewpoint.fly(@current.trail, min(now - last_frame, 100.0) / 1000.0)
    }

    last_frame = now
  }
}
