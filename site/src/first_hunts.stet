// Where each maze's first hunt hides the treasures. Friends compare scores on these, so
// first_hunts.tests holds them still.
import ./game { par }
import ./maze { Maze, Passage, maze_count }
import ./treasures { Hiding }

// Maze 1's was chosen by hand, as a tour of the three regions in their order.
pub const maze_1_hiding = Hiding {
  thimble: Passage { from: :good_luck, finger: :little },
  puppet: Passage { from: :shaka, finger: :ring },
  ring: Passage { from: :waiter, finger: :ring },
}

const least_par = 10

pub fn first_hunt(maze: Maze) -> Hiding {
  claim maze.number == 1 or par(maze, result) >= 10

  if maze.number == 1 { return maze_1_hiding }

  var seed: Int = maze.number
  loop {
    // This step keeps the mazes from sharing a seed.
    seed += maze_count
    hiding = treasures.hide(seed)
    if par(maze, hiding) >= least_par { return hiding }
  }
}
