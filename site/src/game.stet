// The rules of the hunt: where the player is, what she has noted, and what she's asked to find.
import json { Json }
import ./maze { Finger, Maze, Passage, Pose, finger_bounds_distance, first_pose }
import ./routes { can_reach, leads_to }
import ./treasures { Hiding, Treasure }

part par, guarantees

pub type Game {
  // The fingers that were taken from the first hand to the current one.
  pub readonly trail: List<Finger> = [],
  // Each passage that has ever been taken, in the order of discovery.
  pub readonly notebook: List<Passage> = [],
  pub readonly hiding: Hiding,
  pub readonly found: List<Treasure> = [],
  // The dives of this hunt, up to the one that won it.
  pub readonly dives: Size = 0,
  // The treasure that she has chosen to hunt next. It's kept even while it's out of reach.
  pub readonly pick: Treasure? = none,
}
  claim has_no_repeats(@notebook)
  claim has_no_repeats(@found)
  claim if @pick is some(picked) { not @found.has(picked) }

pub Game is Json

fn has_no_repeats<T: Equal>(items: [T]) -> Bool {
  every later in 0..items.size {
    every earlier in 0..later { items[earlier] != items[later] }
  }
}

pub fn Game.new(hiding: Hiding) -> Game {
  claim result.hiding == hiding and result.dives == 0 and result.pick is none
  claim result.trail.is_empty() and result.notebook.is_empty() and result.found.is_empty()

  Game { hiding }
}

pub fn Game.pose(self, maze: Maze) -> Pose {
  claim result == maze.end_of(first_pose, @trail)

  maze.pose_after(@trail)
}

pub fn Game.is_won(self) -> Bool {
  claim result == (@found.has(:thimble) and @found.has(:puppet) and @found.has(:ring))

  Treasure.all.all(treasure => @found.has(treasure))
}

// The treasure that the current hand wears, if any.
pub fn Game.worn_here(self, maze: Maze) -> Treasure? {
  claim every treasure: Treasure {
    (result == treasure) == leads_to(maze, first_pose, @trail, @hiding.place(treasure))
  }

  @hiding.treasure_at(try maze.passages_along(@trail).last())
}

// Zooms into the hand on a fingertip. Returns its treasure, if that hadn't been found yet.
pub fn Game.dive(edit self, maze: Maze, finger: Finger) -> ignorable Treasure? {
  spec taken = Passage { from: old @pose(maze), finger }
  claim @trail == old @trail + [finger] and @hiding == old @hiding
  claim @pose(maze) == maze.next(old @pose(maze), finger)
  claim every noted: Passage {
    @notebook.has(noted) == (old @notebook.has(noted) or noted == taken)
  }

  claim every treasure: Treasure {
    (result == treasure) == (@hiding.place(treasure) == taken and not old @found.has(treasure))
      and @found.has(treasure) == (old @found.has(treasure) or result == treasure)
  }

  // A pick lasts until the dive that finds it.
  claim @pick == if result == old @pick { none } else { old @pick }

  // Every dive counts once, up to and including the one that wins.
  claim @dives == if old @is_won() { old @dives } else { old @dives + 1 }

  passage = Passage { from: @pose(maze), finger }
  if not @is_won() { @dives += 1 }
  @trail.push(finger)
  if not @notebook.has(passage) { @notebook.push(passage) }

  worn = try @hiding.treasure_at(passage)
  if @found.has(worn) { return none }
  if @pick == worn { @pick = none }
  @found.push(worn)
  worn
}

// Picks a missing treasure to hunt next, or clears the pick if it's that one already.
pub fn Game.toggle_pick(edit self, treasure: Treasure) {
  claim if @found.has(treasure) { @pick == old @pick }
  claim if old @pick == treasure { @pick is none }
  claim if old @pick != treasure and not @found.has(treasure) { @pick == treasure }

  // It costs no dive, and changes no trail, notebook, find or hiding place, and so no par.
  claim identical(self, Game { ..old self, pick: @pick })

  if @found.has(treasure) { return }
  @pick = if @pick == treasure { none } else { treasure }
}

// Zooms out to the hand that is `depth` dives below the first. It can't go deeper, or past the top.
pub fn Game.zoom_out_to(edit self, depth: Int) {
  claim @trail == old @trail[..depth.clamp(0, old @trail.size)]
  claim @notebook == old @notebook and @found == old @found
  claim @hiding == old @hiding and @dives == old @dives and @pick == old @pick

  @trail.truncate(depth.clamp(0, @trail.size))
}

pub fn Game.zoom_out(edit self) {
  claim @trail == old @trail[..max(old @trail.size - 1, 0)]
  claim identical(self, Game { ..old self, trail: @trail })

  @zoom_out_to(@trail.size - 1)
}

// Starts another hunt from the first hand. The maze is the same, so the notebook is kept.
pub fn Game.hunt_again(edit self, hiding: Hiding) {
  proved require @is_won()
  claim @notebook == old @notebook and @trail.is_empty() and @found.is_empty()
  claim @hiding == hiding and @dives == 0 and @pick is none

  self = Game { hiding, notebook: @notebook, pick: none }
}

// Whether a missing treasure can be reached from the hand at this depth of the trail.
spec fn Game.has_hope_at(self, maze: Maze, depth: Int) -> Bool {
  pose = maze.end_of(first_pose, @trail[..depth])
  any treasure: Treasure {
    not @found.has(treasure) and can_reach(maze, pose, @hiding.place(treasure))
  }
}

// A treasure to find, and a shortest way to it from the current hand.
pub data Request { treasure: Treasure, route: List<Finger> }

// A request is worked out from the current hand and never stored, so it can't go stale.
pub fn Game.request(self, maze: Maze) -> Request? {
  claim if result is some(request) {
    leads_to(maze, @pose(maze), request.route, @hiding.place(request.treasure))
      and not @found.has(request.treasure)
  }

  claim (result is not none) == @has_hope_at(maze, @trail.size)
  claim if @pick is some(picked) {
    (result?.treasure == picked) == can_reach(maze, @pose(maze), @hiding.place(picked))
  }

  claim never panics

  // Nobody is ever stranded: at the top, there's a request until the hunt is won.
  claim if @trail.is_empty() and not @is_won() { result is not none }

  pose = @pose(maze)
  treasure = try @treasure_in_reach(maze, pose)
  Request { treasure, route: routes.route(maze, pose, @hiding.place(treasure)) }
}

// The missing treasures that would have been requested before this one. Her pick comes first.
pub fn Game.passed_over(self, requested: Treasure) -> List<Treasure> {
  claim every treasure: Treasure {
    result.has(treasure)
      == (@pick != requested
        and (@pick == treasure or Int(treasure) < Int(requested))
        and not @found.has(treasure))
  }

  if @pick == requested { return [] }
  Treasure.all.filter(it => (@pick == it or Int(it) < Int(requested)) and not @found.has(it))
}

fn Game.treasure_in_reach(self, maze: Maze, from: Pose) -> Treasure? {
  if @pick is some(picked) and can_reach(maze, from, @hiding.place(picked)) { return picked }
  Treasure.all.first_where(it => not @found.has(it) and can_reach(maze, from, @hiding.place(it)))
}

// The depth of the deepest hand on the trail from which a missing treasure can be reached.
pub fn Game.way_back(self, maze: Maze) -> Int {
  claim 0 <= result <= @trail.size
  claim if not @is_won() { @has_hope_at(maze, result) }
  claim every depth in result + 1..=@trail.size { not @has_hope_at(maze, depth) }

  // The card never offers a way out that leaves the player where she is.
  claim if @request(maze) is none and not @is_won() { result < @trail.size }
  claim never panics

  var pose = first_pose
  for depth, finger in @trail {
    invariant pose == maze.end_of(first_pose, @trail[..depth])
    invariant @is_won() or @has_hope_at(maze, depth)

    pose = maze.next(pose, finger)
    if @treasure_in_reach(maze, pose) is none {
      proof hope_never_returns(maze, self, depth + 1)
      return depth
    }
  }

  @trail.size
}

proof fn hope_never_returns(maze: Maze, game: Game, depth: Int) {
  require 0 <= depth <= game.trail.size and not game.has_hope_at(maze, depth)
  decreases game.trail.size - depth
  claim every deeper in depth..=game.trail.size { not game.has_hope_at(maze, deeper) }

  if depth < game.trail.size {
    spec pose = maze.end_of(first_pose, game.trail[..depth])
    prove every goal: Passage {
      can_reach(maze, pose, goal) or not can_reach(maze, maze.next(pose, game.trail[depth]), goal)
    } by {
      finger_bounds_distance(maze, pose, game.trail[depth], goal.from)
    }

    hope_never_returns(maze, game, depth + 1)
  }
}
