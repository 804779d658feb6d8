// The game in progress, which is saved after every move, and the camera that follows it.
import storage
import widgets/toasts
import ./camera { Camera }
import ./game { Game }
import ./maze { Finger }
import ./treasures

live saved = storage.slot("game", Game())

pub live current = @saved.value
pub live pose = @current.pose()
pub live depth = @current.trail.size
pub live hiding = @current.hiding
pub live request = @current.request()

// A move takes effect at once and the camera catches up, so no move has to wait for another.
pub var viewpoint = Camera(@saved.value.trail)
pub live camera_lag = @viewpoint.distance_to(@current.trail)
pub live has_arrived = @viewpoint.is_at(@current.trail)

pub fn dive(finger: Finger) {
  prize = @saved.change(it => it.dive(finger))
  if prize is some(treasure) {
    toasts.show("You found the {treasure.name}!", kind: :success)
  }
}

pub fn zoom_out() { @saved.change(it => it.zoom_out()) }
pub fn zoom_out_to(level: Int) { @saved.change(it => it.zoom_out_to(level)) }

pub fn hunt_again() {
  places = treasures.hide(Random.below(1 << 32))
  @saved.change(it => it.hunt_again(places))
}

pub fn start_over() { @saved.set(Game()) }

// While a wheel or a pinch has hold of the camera, it's the game that follows the camera.
data Grip { is_inward: Bool, has_moved_game: Bool }

var grip: Grip? = none

// A slide of this many levels is enough to ask for the whole move.
const nudge = 0.06

pub fn slide_camera(levels: F64, aim: Finger) {
  if levels == 0.0 or @camera_lag >= 1.0 { return }

  @viewpoint.slide(levels, aim)
  has_moved = move_with_camera(levels > 0.0, 1.0)
  @grip = Grip {
    is_inward: levels > 0.0,
    has_moved_game: has_moved or @grip?.has_moved_game == true,
  }
}

// A short slide makes one move, and a long one ends at the nearest hand.
pub fn release_camera() {
  held = @grip.take() else return
  if @camera_lag < 1.0 {
    _ = move_with_camera(held.is_inward, if held.has_moved_game { 0.5 } else { nudge })
  }
}

// Lets go without finishing the move, so that the camera flies back.
pub fn drop_camera() { @grip = none }

// Makes one move if the camera has gone at least `least` levels that way, and says whether it did.
fn move_with_camera(is_inward: Bool, least: F64) -> Bool {
  lead = @viewpoint.depth - F64(@depth)
  if is_inward and lead >= least {
    dive(@viewpoint.rail[@depth])
  } else if not is_inward and -lead >= least {
    zoom_out()
  } else {
    return false
  }

  true
}

task follow_the_game {
  run while not @has_arrived and @grip is none

  var last_frame = await Window.next_frame()
  loop {
    now = await Window.next_frame()
    if Window.matches_media("(prefers-reduced-motion: reduce)") {
      @viewpoint = Camera(@current.trail)
    } else {
      // A hidden tab gets no frames, so a long gap counts as a short one.
      @viewpoint.fly(@current.trail, min(now - last_frame, 100.0) / 1000.0)
    }

    last_frame = now
  }
}
