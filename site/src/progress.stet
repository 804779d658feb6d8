// All that a player has done in one maze: her game there, and the record of her wins.
import json { Json }
import ./game { Game, par }
import ./maze { Finger, Maze }
import ./scores { score }
import ./treasures { Treasure }

// `best` is the lowest score of any win.
pub data Record { wins: Size, best: Int } where wins >= 1

// There's no record until the first win.
pub data Progress { game: Game, record: Record? = none }

pub Record is Json
pub Progress is Json

// Dives as the game does, and records the win if that finds the third treasure.
pub fn Progress.dive(edit self, maze: Maze, finger: Finger) -> ignorable Treasure? {
  claim @game.trail == old @game.trail + [finger]
  claim if @game.is_won() and not old @game.is_won() {
    @record == with_win(old @record, score(@game, par(maze, @game.hiding)))
  } else {
    @record == old @record
  }

  prize = @game.dive(maze, finger)
  if prize is not none and @game.is_won() {
    @record = with_win(@record, score(@game, par(maze, @game.hiding)))
  }

  prize
}

pub fn with_win(record: Record?, score: Int) -> Record {
  claim result.wins == (record?.wins else 0) + 1
  claim result.best == score or result.best == record?.best

  // A poor hunt never spoils her best, and a better one is never overlooked.
  claim result.best <= score and result.best <= (record?.best else score)

  earlier = record else return Record { wins: 1, best: score }
  Record { wins: earlier.wins + 1, best: min(earlier.best, score) }
}
