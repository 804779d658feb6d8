// Keeps the atlas in the browser, where the tabs share it, and tells her when a save is lost.
import storage
import widgets/toasts
import ./atlas { Atlas, read_save }
import ./first_hunts { maze_1_hiding }
import ./game { Game }

// Maze 1 as she first finds it. Earlier versions had no other.
const blank_game = Game(maze_1_hiding)

// Earlier versions saved here, and their game stands in until the first move is made.
live earlier_slot = storage.slot("game", blank_game)

// This area outlasts a crash, where the usual one can lose a minute of play.
live slot = storage.slot(
  "game",
  Atlas(@earlier_slot.value),
  from_text: read_save,
  area: :unsent,
  on.outside_change: count_change(),
)

pub live atlas = @slot.value

// Tasks restart on these, which count what every tab does. The maze can change and change back
// within one event, so its number wouldn't serve.
pub var change_count = 0
pub var maze_change_count = 0
var last_maze = @atlas.current

fn count_change() {
  @change_count += 1
  if @atlas.current != @last_maze { @maze_change_count += 1 }
  @last_maze = @atlas.current
}

// Takes in whatever another tab has saved that this one hasn't heard of yet.
pub fn catch_up() { @slot.read_again() }

pub fn change<R: Owned>(make_change: pure fn(edit Atlas) -> R) -> R {
  // This tab may have missed the damage to a save, which the change is about to set aside.
  catch_up()
  tell_of_lost_save()
  outcome = @slot.change(make_change)
  count_change()
  outcome
}

// Without this, a damaged save would bring back a game that she had erased.
pub fn erase_earlier_save() { @earlier_slot.set(blank_game) }

// An earlier version's save counts only if there's no newer one. A tab that read a save before it
// was damaged has lost nothing, since it plays on and its next move saves the game again.
live is_save_lost = @slot.found is none
  and (@slot.is_unreadable or @earlier_slot.found is none and @earlier_slot.is_unreadable)

var has_told_of_loss = false

fn tell_of_lost_save() {
  if @is_save_lost and not @has_told_of_loss {
    // Start over leaves a blank game as the earlier save, and that's no older game to the player.
    outcome = if @earlier_slot.value == blank_game {
      "a new one has started"
    } else {
      "an older one has been opened"
    }

    toasts.show("Your saved game couldn't be read, so {outcome}.", kind: :warning, duration: 0s)
  }

  @has_told_of_loss = @is_save_lost
}

task watch_for_lost_save {
  restart on @is_save_lost

  // After a crash, a good save may be on its way back from the disk. This read waits behind it.
  if @is_save_lost { _ = await Storage.files("game") }
  tell_of_lost_save()
}
