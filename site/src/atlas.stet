// A player's progress in all the mazes, and which one she's in. This is what the page saves.
import json { Json }
import ./first_hunts { first_hunt }
import ./game { Game, par }
import ./maze { Maze, MazeNumber, maze_count }
import ./mazes { original }
import ./progress { Progress, Record, with_win }
import ./scores { score }

// `current` is the number of the maze that she's in. One is left out of `mazes` until she makes a
// move there.
pub type Atlas { pub readonly current: MazeNumber, mazes: Map<MazeNumber, Progress> }
pub Atlas is Json

// Earlier versions had only Maze 1, and kept no record.
pub fn Atlas.new(game: Game) -> Atlas {
  claim result.current == 1 and result.mazes.size == 1
  claim result.mazes.get(1) is some(progress)
    and progress.game == game
    and (progress.record?.wins else 0) == if game.is_won() { 1 } else { 0 }

  var record: Record? = none
  if game.is_won() {
    record = with_win(none, score(game, par(original, game.hiding)))
  }

  var atlas = Atlas { current: 1, mazes: Map() }
  atlas.mazes[1] = Progress { game, record }
  atlas
}

// Reads this version's save, or an earlier one's.
pub fn read_save(text: Str) -> Atlas? {
  json.try_decode<Atlas>(text) else Atlas(try json.try_decode<Game>(text))
}

// A maze starts afresh only if nothing is kept for it.
pub fn Atlas.progress_in(self, maze: Maze) -> Progress {
  claim if @mazes.get(maze.number) is some(kept) { result == kept }

  @mazes.get(maze.number) else Progress { game: Game(first_hunt(maze)) }
}

spec fn agree_except_in(number: MazeNumber, a: Atlas, b: Atlas) -> Bool {
  every other: MazeNumber { other == number or a.mazes.get(other) == b.mazes.get(other) }
}

pub fn Atlas.keep(edit self, maze: Maze, take progress: Progress) {
  claim @progress_in(maze) == progress and @current == old @current
  claim agree_except_in(maze.number, self, old self)

  @mazes[maze.number] = progress
}

pub fn Atlas.erase(edit self, number: MazeNumber) {
  claim not @mazes.has(number) and @current == old @current
  claim agree_except_in(number, self, old self)

  _ = @mazes.swap_remove(number)
}

pub fn Atlas.open(edit self, number: MazeNumber) {
  claim identical(self, Atlas { ..old self, current: number })

  @current = number
}

fn Atlas.noted_in(self, number: MazeNumber) -> Size {
  @mazes.get(number)?.game.notebook.size else 0
}

pub data Summary { key number: MazeNumber, noted: Size, record: Record? }

// Each maze that has a noted passage, and the current one, in number order.
pub fn Atlas.summaries(self) -> List<Summary> {
  claim every number: MazeNumber {
    (any row in result { row.number == number }) == (@noted_in(number) > 0 or number == @current)
  }

  claim every at in 1..result.size { result[at - 1].number < result[at].number }
  claim every row in result {
    row.noted == @noted_in(row.number) and row.record == @mazes.get(row.number)?.record
  }

  var listed = List<Summary>()
  for number in 1..=maze_count {
    invariant every earlier: MazeNumber {
      (any row in listed { row.number == earlier })
        == (earlier < number and (@noted_in(earlier) > 0 or earlier == @current))
    }

    noted = @noted_in(number)
    if noted > 0 or number == @current {
      listed.push(Summary { number, noted, record: @mazes.get(number)?.record })
    }
  }

  listed
}

// The lowest-numbered maze whose notebook is empty.
pub fn Atlas.next_maze(self) -> MazeNumber? {
  claim if result is some(next) { @noted_in(next) == 0 }
  claim every number: MazeNumber {
    if @noted_in(number) == 0 { result is some(next) and next <= number }
  }

  for number in 1..=maze_count {
    if @noted_in(number) == 0 { return number }
  }

  none
}
