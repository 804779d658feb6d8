// Par, and the proof that working it out ends.
part of game

// The dives that it takes to pick nothing, follow each request by a shortest way, and zoom out only
// when nothing is requested. Where ways tie, one may pass a second treasure, so this counts the
// unluckiest. A player who knows the maze can sometimes do better.
pub fn par(maze: Maze, hiding: Hiding) -> Int {
  claim terminates

  most_dives_left(maze, Game(hiding))
}

fn most_dives_left(maze: Maze, game: Game) -> Int {
  proved require game.pick is none
  decreases (game.missing_count(), game.dives_away(maze))

  if game.is_won() { return 0 }
  request = game.request(maze) else {
    zoomed_out = Game { ..game, trail: game.trail[..game.way_back(maze)] }
    return most_dives_left(maze, zoomed_out)
  }

  var most = 0, tried = List<(Pose, Treasure?)>()
  for finger in routes.best_fingers(maze, game.pose(maze), game.hiding.place(request.treasure)) {
    var deeper = copy game
    prize = deeper.dive(maze, finger)
    proof best_finger_makes_progress(maze, game, request.treasure, finger, deeper)

    // Most ties end in the same place, and trying both would double the work at each.
    if tried.has((deeper.pose(maze), prize)) { continue }
    tried.push((deeper.pose(maze), prize))
    most = max(most, 1 + most_dives_left(maze, deeper))
  }

  most
}

spec fn Game.missing_count(self) -> Int { Treasure.all.count(it => not @found.has(it)) }

// Having no request counts as farther than any route is long.
spec fn Game.dives_away(self, maze: Maze) -> Int {
  @request(maze)?.route.size else (Pose.all.size + 1)
}

// A dive by a shortest way finds a treasure, or else comes nearer to the same one.
proof fn best_finger_makes_progress(
  maze: Maze,
  game: Game,
  sought: Treasure,
  finger: Finger,
  deeper: Game,
) {
  spec taken = Passage { from: game.pose(maze), finger }

  require game.request(maze)?.treasure == sought and game.pick is none and deeper.pick is none
  require routes.best_fingers(maze, game.pose(maze), game.hiding.place(sought)).has(finger)
  require deeper.pose(maze) == taken.to(maze) and deeper.hiding == game.hiding
  require every treasure: Treasure {
    deeper.found.has(treasure) == (game.found.has(treasure) or game.hiding.place(treasure) == taken)
  }

  claim deeper.missing_count() < game.missing_count()
    or deeper.missing_count() == game.missing_count()
      and deeper.dives_away(maze) < game.dives_away(maze)

  prove every goal: Passage {
    can_reach(maze, taken.from, goal) or not can_reach(maze, taken.to(maze), goal)
  }

  if deeper.missing_count() >= game.missing_count() {
    prove every treasure: Treasure { deeper.found.has(treasure) == game.found.has(treasure) }
    prove game.treasure_in_reach(maze, taken.from) == sought
    prove deeper.treasure_in_reach(maze, taken.to(maze)) == sought
    prove deeper.request(maze)?.treasure == sought
  }
}
