// How to play, and the way to start over.
import icons { Icon }
import widgets/dialog
import widgets/shortcuts
import ./keys
import ./maze { maze_count }
import ./play

var is_open = false

pub fn open() { @is_open = true }

action ask_to_start_over() {
  skip if running

  @is_open = false

  // Another tab may change mazes before she answers.
  number = play.maze_number
  detail = "You'll lose this maze's map, hunt and record. The maze itself never changes."
  if await dialog.confirm(
    "Erase your notebook for Maze {number}?",
    detail: detail,
    accept: "Erase",
    is_destructive: true,
  ) {
    play.start_over(number)
  }
}

pub view Button() {
  <button class="ghost icon" aria-label="How to play" data-tip="How to play" on.click={open()}>
    <Icon name={icons.circle_question_mark}/>
  </button>
}

// This shows until the first dive.
pub view FirstHint() {
  if play.game.notebook.is_empty() {
    <p class="first-hint">
      "Pick a little hand, and zoom in. " <small>"Click, scroll or pinch."</small>
    </p>
  }
}

pub view Dialogs() {
  if @is_open {
    <dialog.Dialog class="help" aria-labelledby="help-title" on.close={@is_open = false}>
      <h2 id="help-title" tabindex="-1" autofocus>"It's hands all the way down"</h2>
      <Rules/>
      <shortcuts.Sheet commands={keys.commands}/>
      <footer>
        <button class="ghost" on.click={ask_to_start_over()}>"Start over"</button>
        <button class="primary" on.click={@is_open = false}>"Back to the hunt"</button>
      </footer>
    </dialog.Dialog>
  }
  <dialog.ConfirmDialog/>
}

view Rules() {
  <p>
    <b>"Dive. "</b>
    "Click a little hand, or scroll or pinch toward it. Within a maze, the same finger of the "
    "same pose always leads to the same next pose, and your notebook sketches each passage that "
    "you take."
  </p>
  <p>
    <b>"Hunt. "</b>
    "Three rare hands wear a thimble, a puppet and a ring. Head for the red cross on the map, and "
    "watch for a glint. Par is the dives it takes to follow every request by a shortest way."
  </p>
  <p>
    <b>"Pick. "</b>
    "Press a missing treasure on the card to hunt it next, or press it again to clear your pick. "
    "The card asks for it whenever it can be reached. Par goes by the usual order, so following "
    "the card is only sure to make par if you pick nothing."
  </p>
  <p>
    <b>"Retrace. "</b>
    "Some passages only go one way, but you can always zoom out through the fingers that you took. "
    "That costs no dives."
  </p>
  <p>
    <b>"Change mazes. "</b>
    "There are {maze_count}, and the button by the notebook's heading opens any of them. Each "
    "keeps its own trail, notebook, hunt and record. A number gives everyone the same passages "
    "and first hunt, so you can compare scores with a friend."
  </p>
}
