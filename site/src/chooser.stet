// The dialog in which she changes mazes, and sees her record in each.
import widgets/dialog
import ./atlas { Summary }
import ./maze { MazeNumber, maze_count, passage_count }
import ./play
import ./saving
import ./scores

var is_open = false

pub view Button() {
  <button class="small" aria-haspopup="dialog" on.click={@is_open = true}>
    "Maze {play.maze_number}"
  </button>
}

pub view Dialog() {
  if @is_open {
    <dialog.Dialog class="chooser" aria-labelledby="chooser-title" on.close={@is_open = false}>
      <header>
        <h2 id="chooser-title">"Mazes"</h2>
        <button class="ghost small" on.click={@is_open = false}>"Close"</button>
      </header>
      <NumberForm/>
      <ul>
        for summary in saving.atlas.summaries() {
          <li>
            <button
              class="plain"
              aria-current={summary.number == play.maze_number}
              on.click={go_to(summary.number)}
            >
              {describe(summary)}
            </button>
          </li>
        }
      </ul>
    </dialog.Dialog>
  }
}

view NumberForm() {
  var typed = ""
  var is_refused = false

  fn submit() {
    if parse_number(@typed) is some(number) { go_to(number) } else { @is_refused = true }
  }

  <form on.submit={submit()}>
    <label>
      "Maze number"
      <input
        inputmode="numeric"
        autocomplete="off"
        autofocus
        aria-invalid={@is_refused}
        aria-describedby="maze-refusal"
        value={edit @typed}
        on.input={@is_refused = false}
      />
    </label>
    <button class="primary">"Go"</button>
    <p id="maze-refusal" role="alert">
      if @is_refused { "Pick a maze from 1 to {maze_count}." }
    </p>
  </form>
}

fn go_to(number: MazeNumber) {
  @is_open = false
  play.go_to(number)
}

fn parse_number(typed: Str) -> MazeNumber? { MazeNumber.of(try typed.trim().parse_digits(10)) }

fn describe(summary: Summary) -> Text {
  start = "Maze {summary.number} · {summary.noted} of {passage_count} passages"
  record = summary.record else return start
  "{start} · {record.wins.with_noun("hunt", "hunts")} won · best {scores.in_words(record.best)}"
}
