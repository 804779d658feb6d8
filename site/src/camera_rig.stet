// Drives the camera. A move takes effect at once and the camera flies after it, so no move has to
// wait for another. A pinch or a scroll turns that around: it slides the camera, and the game
// follows.
import ./camera { Camera }
import ./grip { Grip, Move }
import ./maze { Finger }
import ./play
import ./saving

pub var camera = Camera(play.game.trail)

// There's a grip for as long as a pinch or a scroll has hold of the camera.
var grip: Grip? = none

// How many hands the camera has yet to pass.
pub live lag = @camera.distance_to(play.game.trail)
pub live has_arrived = @camera.is_at(play.game.trail)

task fly_after_the_game {
  run while not @has_arrived and @grip is none

  var last_frame = await Window.next_frame()
  loop {
    now = await Window.next_frame()
    if Window.matches_media("(prefers-reduced-motion: reduce)") {
      @camera = Camera(play.game.trail)
    } else {
      // A hidden tab gets no frames, so a long gap counts as a short one.
      @camera.fly(play.game.trail, min(now - last_frame, 100.0) / 1000.0)
    }

    last_frame = now
  }
}

// No trail joins two mazes, so the camera can't fly between them.
task cut_to_another_maze {
  restart on saving.maze_change_count

  @camera = Camera(play.game.trail)
}

// What `saving.change_count` was just after a gesture's latest move.
var own_change = 0

// Any change but its own overrules a gesture, whichever tab made it.
task overrule_gesture {
  restart on saving.change_count

  if saving.change_count != @own_change and edit @grip is some(grip) { grip.give_way() }
}

pub fn slide(levels: F64, aim: Finger) {
  if levels == 0.0 or @lag >= 1.0 { return }

  var taken = @grip else Grip()
  move = taken.slide(edit @camera, play.game.trail, levels, aim)
  @grip = taken
  if move is some(asked) { make_move(asked) }
}

// Lets go, and finishes the gesture's move if it has gone far enough.
pub fn release() {
  if @grip.take()?.release(@camera, play.game.trail) is some(move) { make_move(move) }
}

// Lets go without finishing the move, so that the camera flies back.
pub fn let_go() { @grip = none }

fn make_move(move: Move) {
  // `steering.drop_gesture` ends a gesture once this tab knows that the maze has changed. It may
  // only be finding that out now.
  shown = play.maze_number
  saving.catch_up()
  if play.maze_number != shown { return }

  match move {
    :dive(finger) => play.dive(finger)
    :zoom_out => play.zoom_out()
  }

  @own_change = saving.change_count
}
