// The game in progress, and the moves that change it. Each is saved as it's made.
import widgets/toasts
import ./atlas { Atlas }
import ./game { Game }
import ./maze { Finger, MazeNumber }
import ./mazes
import ./progress { Progress }
import ./saving
import ./sound
import ./treasures { Treasure }

pub live maze_number = saving.atlas.current
pub live maze = mazes.numbered(@maze_number)
pub live game = saving.atlas.progress_in(@maze).game
pub live pose = @game.pose(@maze)
pub live depth = @game.trail.size
pub live hiding = @game.hiding
pub live worn = @game.worn_here(@maze)
pub live request = @game.request(@maze)
pub live next_maze = saving.atlas.next_maze()

// A move goes to the maze that she saw as she made it, even if another tab has just left that.
fn change_here<R: Owned>(make_change: pure fn(edit Progress) -> R) -> R {
  shown = @maze
  saving.change(it => {
    var progress = it.progress_in(shown)
    outcome = make_change(edit progress)
    it.keep(shown, progress)
    outcome
  })
}

pub fn dive(finger: Finger) {
  claim Game.dive(finger: finger) called

  shown = @maze
  prize = change_here(it => it.dive(shown, finger))
  sound.dive(finger)
  if prize is some(treasure) {
    toasts.show("You found the {treasure.name}!", kind: :success)
    sound.fanfare()
  }
}

// The button, the key, the wheel and a pinch all come here, and go back by just one finger.
pub fn zoom_out() {
  claim Game.zoom_out called
  claim never uses Game.zoom_out_to except [Game.zoom_out]

  if @game.trail.last() is some(finger) { sound.retrace(finger) }
  change_here(it => it.game.zoom_out())
}

pub fn zoom_out_to(level: Int) {
  claim Game.zoom_out_to(depth: level) called

  if @game.trail.get(level) is some(finger) { sound.retrace(finger) }
  change_here(it => it.game.zoom_out_to(level))
}

pub fn toggle_pick(treasure: Treasure) {
  claim Game.toggle_pick(treasure: treasure) called

  // It makes no move, and plays no note.
  claim never uses Game.dive except [game.par]
  claim never uses Game.zoom_out_to
  claim never uses sound.dive
  claim never uses sound.retrace
  claim never uses sound.fanfare

  change_here(it => it.game.toggle_pick(treasure))
}

pub fn hunt_again() {
  places = treasures.hide(Random.below(1 << 32))

  // Another tab may already have started the next hunt.
  change_here(it => if it.game.is_won() { it.game.hunt_again(places) })
}

pub fn start_over(number: MazeNumber) {
  claim Atlas.erase(number: number) called

  if number == 1 { saving.erase_earlier_save() }
  saving.change(it => it.erase(number))
}

pub fn go_to(number: MazeNumber) {
  // It makes no move in any maze, and plays no note.
  claim never uses Atlas.keep
  claim never uses sound.dive
  claim never uses sound.retrace

  saving.catch_up()
  if number != @maze_number { saving.change(it => it.open(number)) }
}

pub fn go_to_next_maze() {
  saving.catch_up()
  if @next_maze is some(number) { go_to(number) }
}
