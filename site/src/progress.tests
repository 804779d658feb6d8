import ./first_hunts { maze_1_hiding }
import ./mazes { original }
import ./treasures

// Wastes some dives on High Five's middle finger, which leads back to it, and then follows the
// card.
fn win(edit progress: Progress, wasted: Int) {
  for _ in 0..wasted { progress.dive(original, :middle) }
  while not progress.game.is_won() {
    match progress.game.request(original) {
      some(request) => progress.dive(original, request.route[0])
      none => progress.game.zoom_out_to(progress.game.way_back(original))
    }
  }
}

test "a win counts once, however often its last passage is taken" {
  var progress = Progress { game: Game(maze_1_hiding) }
  win(edit progress, 3)
  expect progress.record == Record { wins: 1, best: 3 }
  progress.game.zoom_out()
  progress.dive(original, :ring)
  expect progress.record == Record { wins: 1, best: 3 }
}

test "the best is the lowest score so far" {
  var progress = Progress { game: Game(maze_1_hiding) }
  for wins, (wasted, best) in [(4, 4), (1, 1), (2, 1), (0, 0)] {
    win(edit progress, wasted)
    progress.game.hunt_again(maze_1_hiding)
    expect progress.record == Record { wins: wins + 1, best }
  }
}

test "each hunt is scored against its own par" {
  var progress = Progress { game: Game(maze_1_hiding) }
  win(edit progress, 2)

  // With the ring on Beckon, par is 12, so 15 dives are fewer than her 16 and yet a worse score.
  ring = maze.Passage { from: :beckon, finger: :thumb }
  progress.game.hunt_again(treasures.Hiding { ..maze_1_hiding, ring })
  win(edit progress, 3)
  expect progress.game.dives == 15 and progress.record == Record { wins: 2, best: 2 }
}
