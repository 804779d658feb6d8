// The game in progress, which is saved after every move, and the camera that follows it.
import widgets/toasts
import ./atlas { Atlas }
import ./camera { Camera }
import ./game { Game }
import ./grip { Grip, Move }
import ./maze { Finger, MazeNumber }
import ./mazes
import ./progress { Progress }
import ./saving
import ./sound
import ./treasures { Treasure }

pub live maze_number = saving.atlas.current
pub live maze = mazes.numbered(@maze_number)
pub live current = saving.atlas.progress_in(@maze).game
pub live pose = @current.pose(@maze)
pub live depth = @current.trail.size
pub live hiding = @current.hiding
pub live worn = @current.worn_here(@maze)
pub live request = @current.request(@maze)
pub live next_maze = saving.atlas.next_maze()

// A move takes effect at once and the camera catches up, so no move has to wait for another.
pub var viewpoint = Camera(@current.trail)
var maze_in_view = @maze_number
pub live camera_lag = @viewpoint.distance_to(@current.trail)
pub live has_arrived = @viewpoint.is_at(@current.trail)

// A move goes to the maze that she saw as she made it, even if another tab has just left that.
fn change_here<R: Owned>(make_change: pure fn(edit Progress) -> R) -> R {
  shown = @maze
  saving.change(it => {
    var progress = it.progress_in(shown)
    outcome = make_change(edit progress)
    it.keep(shown, progress)
    outcome
  })
}

pub fn dive(finger: Finger) {
  claim Game.dive(finger: finger) called

  shown = @maze
  prize = change_here(it => it.dive(shown, finger))
  sound.dive(finger)
  if prize is some(treasure) {
    toasts.show("You found the {treasure.name}!", kind: :success)
    sound.fanfare()
  }
}

// The button, the key, the wheel and a pinch all come here, and go back by just one finger.
pub fn zoom_out() {
  claim Game.zoom_out called
  claim never uses Game.zoom_out_to except [Game.zoom_out]

  if @current.trail.last() is some(finger) { sound.retrace(finger) }
  change_here(it => it.game.zoom_out())
}

pub fn zoom_out_to(level: Int) {
  claim Game.zoom_out_to(depth: level) called

  if @current.trail.get(level) is some(finger) { sound.retrace(finger) }
  change_here(it => it.game.zoom_out_to(level))
}

pub fn toggle_pick(treasure: Treasure) {
  claim Game.toggle_pick(treasure: treasure) called

  // It makes no move, and plays no note.
  claim never uses Game.dive except [game.par]
  claim never uses Game.zoom_out_to
  claim never uses sound.dive
  claim never uses sound.retrace
  claim never uses sound.fanfare

  change_here(it => it.game.toggle_pick(treasure))
}

pub fn hunt_again() {
  places = treasures.hide(Random.below(1 << 32))

  // Another tab may already have started the next hunt.
  change_here(it => if it.game.is_won() { it.game.hunt_again(places) })
}

pub fn start_over(number: MazeNumber) {
  claim Atlas.erase(number: number) called

  if number == 1 { saving.erase_earlier_save() }
  saving.change(it => it.erase(number))
}

pub fn go_to(number: MazeNumber) {
  // It makes no move in any maze, and plays no note.
  claim never uses Atlas.keep
  claim never uses sound.dive
  claim never uses sound.retrace

  saving.catch_up()
  if number != @maze_number { saving.change(it => it.open(number)) }
}

pub fn go_to_next_maze() {
  saving.catch_up()
  if @next_maze is some(number) { go_to(number) }
}

var held: Grip? = none

pub fn slide_camera(levels: F64, aim: Finger) {
  if levels == 0.0 or @camera_lag >= 1.0 { return }

  shown = @maze_number
  var grip = @held else Grip()
  if grip.slide(edit @viewpoint, @current.trail, levels, aim) is some(move) { make(move) }

  // This comes last, so that the gesture isn't overruled by its own move.
  if @maze_number == shown { @held = grip }
}

pub fn release_camera() {
  grip = @held.take() else return
  if grip.release(@viewpoint, @current.trail) is some(move) { make(move) }
}

// Lets go without finishing the move, so that the camera flies back.
pub fn drop_camera() { @held = none }

// Any change overrules a gesture. No trail joins two mazes, so the camera cuts from one to the
// next.
pub fn follow_change() {
  if edit @held is some(grip) { grip.give_way() }
  if @maze_in_view == @maze_number { return }

  @maze_in_view = @maze_number
  @viewpoint = Camera(@current.trail)
  drop_camera()
}

fn make(move: Move) {
  // The gesture is dropped even if this tab has yet to hear that another has changed mazes.
  shown = @maze_number
  saving.catch_up()
  if @maze_number != shown { return }

  match move {
    :dive(finger) => dive(finger)
    :zoom_out => zoom_out()
  }
}

task follow_the_game {
  run while not @has_arrived and @held is none

  var last_frame = await Window.next_frame()
  loop {
    now = await Window.next_frame()
    if Window.matches_media("(prefers-reduced-motion: reduce)") {
      @viewpoint = Camera(@current.trail)
    } else {
      // A hidden tab gets no frames, so a long gap counts as a short one.
      @viewpoint.fly(@current.trail, min(now - last_frame, 100.0) / 1000.0)
    }

    last_frame = now
  }
}
