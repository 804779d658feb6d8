// What the rules promise over many moves. The page calls none of this, which is here to be proved.
part of game

// However deep the game is and however long the dive, zooming out undoes it a finger at a time.
pub fn round_trip(maze: Maze, start: Game, fingers: [Finger], steps_out: Size) -> Game {
  require steps_out <= fingers.size
  claim result.trail == start.trail + fingers[..fingers.size - steps_out]

  var game = start
  for finger in fingers { game.dive(maze, finger) }

  for step in 0..steps_out {
    invariant game.trail == start.trail + fingers[..fingers.size - step]

    game.zoom_out()
  }

  game
}

// Every hunt in every maze can be won, wherever the player has got to.
pub fn play_to_a_win(maze: Maze, start: Game) -> Game {
  claim result.is_won() and result.hiding == start.hiding
  claim terminates

  var game = start
  fetch(maze, edit game, :thimble)
  fetch(maze, edit game, :puppet)
  fetch(maze, edit game, :ring)
  game
}

fn fetch(maze: Maze, edit game: Game, treasure: Treasure) {
  claim game.found.has(treasure) and game.hiding == old game.hiding
  claim every found: Treasure { game.found.has(found) or not old game.found.has(found) }

  game.zoom_out_to(0)
  route = routes.route(maze, first_pose, game.hiding.place(treasure))
  for at, finger in route {
    invariant game.trail == route[..at] and game.hiding == old game.hiding

    game.dive(maze, finger)
  }
}

// The game never falls silent while some dive would still find a treasure, and no dive to the
// requested one is shorter than the request says.
pub proof fn requests_what_can_be_found(
  maze: Maze,
  game: Game,
  fingers: [Finger],
  treasure: Treasure,
) {
  require leads_to(maze, game.pose(maze), fingers, game.hiding.place(treasure))
  require not game.found.has(treasure)
  claim game.request(maze) is some(request)
    and (request.treasure != treasure or request.route.size <= fingers.size)

  routes.no_better_route(maze, game.pose(maze), fingers, game.hiding.place(treasure))
}

// Whoever takes the card's way out is asked for a treasure there, and wouldn't be any sooner.
pub proof fn way_back_has_a_request(maze: Maze, game: Game, depth: Int) {
  require not game.is_won() and game.way_back(maze) <= depth <= game.trail.size

  spec zoomed_out = Game { ..game, trail: game.trail[..depth] }
  claim (zoomed_out.request(maze) is not none) == (depth == game.way_back(maze))
}

// When the card says that there's no way to a treasure, no dive leads to it.
pub proof fn no_way_to_those_passed_over(
  maze: Maze,
  game: Game,
  fingers: [Finger],
  treasure: Treasure,
) {
  require leads_to(maze, game.pose(maze), fingers, game.hiding.place(treasure))
  claim if game.request(maze) is some(request) {
    not game.passed_over(request.treasure).has(treasure)
  }

  routes.no_better_route(maze, game.pose(maze), fingers, game.hiding.place(treasure))
}
