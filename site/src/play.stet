// The game in progress, which is saved after every move, and the camera that follows it.
import storage
import ./camera { Camera }
import ./game { Game }
import ./maze { Finger }

live saved = storage.slot("game", Game())

pub live current = @saved.value
pub live pose = @current.pose()
pub live depth = @current.trail.size

// A move takes effect at once and the camera catches up, so no move has to wait for another.
pub var viewpoint = Camera(@saved.value.trail)
pub live has_arrived = @viewpoint.is_at(@current.trail)

pub fn dive(finger: Finger) { _ = @saved.change(it => it.dive(finger)) }

pub fn zoom_out() { @saved.change(it => it.zoom_out()) }
pub fn zoom_out_to(level: Int) { @saved.change(it => it.zoom_out_to(level)) }

task follow_the_game {
  run while not @has_arrived

  var last_frame = await Window.next_frame()
  loop {
    now = await Window.next_frame()
    if Window.matches_media("(prefers-reduced-motion: reduce)") {
      @viewpoint = Camera(@current.trail)
    } else {
      // A hidden tab gets no frames, so a long gap counts as a short one.
      @viewpoint.fly(@current.trail, min(now - last_frame, 100.0) / 1000.0)
    }

    last_frame = now
  }
}
