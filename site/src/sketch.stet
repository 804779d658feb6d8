// Lays out the notebook's map: a spot for each pose, and arrows for the passages that were taken.
import ./geometry { Curve, Placement, Point, toward }
import ./maze { Finger, Maze, Passage, Pose, first_pose }
import ./routes

pub const width = 460.0
pub const height = 520.0
pub const spot_radius = 31.0

// A pose's name is written across the foot of its spot, this far below the middle.
pub const name_baseline = 26.0

// This leaves room for the letters' tails and their halo, and for half the width of the trail.
const below_name = name_baseline + 10.0

const rim = spot_radius + 3.0
const bead_spacing = 13.5

pub fn spot(maze: Maze, pose: Pose) -> Point {
  (column, row) = maze.cells[Int(pose)]
  Point(47.0 + 61.0 * F64(column), 59.0 + 106.0 * F64(row))
}

// The first pose, and each one that a noted passage leads to.
pub fn poses_met(maze: Maze, notebook: [Passage]) -> List<Pose> {
  claim result.has(first_pose) and every noted in notebook { result.has(noted.to(maze)) }

  Pose.all.filter(pose => pose == first_pose or notebook.any(it => it.to(maze) == pose))
}

// The fingers that are known to lead from one pose to another.
pub fn fingers_between(maze: Maze, notebook: [Passage], from: Pose, to: Pose) -> List<Finger> {
  claim every finger: Finger {
    result.has(finger) == (notebook.has(Passage { from, finger }) and maze.next(from, finger) == to)
  }

  Finger.all.filter(
    finger => maze.next(from, finger) == to and notebook.has(Passage { from, finger })
  )
}

pub data Arrow { from: Pose, to: Pose, fingers: List<Finger> }

pub fn Arrow.is_one_way(self, maze: Maze) -> Bool {
  @fingers.any(finger => routes.is_one_way(maze, Passage { from: @from, finger }))
}

spec fn is_drawn(passage: Passage, drawn: [Arrow]) -> Bool {
  any arrow in drawn {
    arrow.from == passage.from and arrow.fingers.has(passage.finger)
  }
}

pub fn arrows(maze: Maze, notebook: [Passage]) -> List<Arrow> {
  // The map never shows a passage that wasn't taken, or one that leads somewhere else.
  claim every arrow in result {
    every finger in arrow.fingers {
      notebook.has(Passage { from: arrow.from, finger })
        and maze.next(arrow.from, finger) == arrow.to
    }
  }

  claim every arrow in result { not arrow.fingers.is_empty() }
  claim every noted in notebook { is_drawn(noted, result) }

  var found = List<Arrow>()
  for row, from in Pose.all {
    for column, to in Pose.all {
      invariant every noted in notebook {
        (Int(noted.from), Int(noted.to(maze))) >= (row, column) or is_drawn(noted, found)
      }

      fingers = fingers_between(maze, notebook, from, to)
      if not fingers.is_empty() { found.push(Arrow { from, to, fingers }) }
    }
  }

  found
}

// No dives, however many, lead back along an arrow that's marked as one way.
pub proof fn no_way_back_if_marked(maze: Maze, notebook: [Passage], arrow: Arrow, dives: [Finger]) {
  require arrows(maze, notebook).has(arrow) and arrow.is_one_way(maze)
  claim maze.end_of(arrow.to, dives) != arrow.from

  if maze.end_of(arrow.to, dives) == arrow.from {
    routes.dive_bounds_distance(maze, arrow.to, dives, arrow.from)
  }
}

// Every other arrow has a way back, by which its passage can be taken again.
pub proof fn way_back_if_unmarked(maze: Maze, notebook: [Passage], arrow: Arrow, finger: Finger) {
  require arrows(maze, notebook).has(arrow)
    and arrow.fingers.has(finger)
    and not arrow.is_one_way(maze)

  spec passage = Passage { from: arrow.from, finger }
  claim routes.leads_to(maze, arrow.to, routes.route(maze, arrow.to, passage), passage)
}

pub fn Arrow.curve(self, maze: Maze) -> Curve {
  (from, to) = (spot(maze, @from), spot(maze, @to))
  if @from == @to {
    return Curve {
      start: from + toward(-20.0, rim),
      bend: from + toward(0.0, 68.0),
      end: from + toward(20.0, rim),
    }
  }

  bend = (from + to) / 2.0 + bow(from, to)
  Curve { start: from + clearance(bend - from), bend, end: to + clearance(bend - to) }
}

// How far an arrow on this side of a spot stays from its middle: at the rim, or under the name.
fn clearance(side: Point) -> Point {
  is_below = side.y > side.x.abs()
  if is_below { side * (below_name / side.y) } else { side.with_length(rim) }
}

// An arrow bows to its left, clear of one that comes back. Along the map's side, it bows outward.
fn bow(from: Point, to: Point) -> Point {
  if from.x == to.x { return Point((from.x - width / 2.0).sign() * 58.0, 0.0) }
  (to - from).turned(-90.0).with_length(11.0)
}

// Where the bead for the finger at this position in `fingers` is threaded on the arrow.
pub fn Arrow.bead(self, maze: Maze, position: Int) -> Point {
  from_middle = F64(position) - F64(@fingers.size - 1) / 2.0
  @curve(maze).placement_at(0.45).apply(Point(0.0, -from_middle * bead_spacing))
}

pub fn Arrow.head(self, maze: Maze) -> Text {
  tip = Placement {
    ..@curve(maze).placement_at(1.0),
    scale: if @is_one_way(maze) { 2.0 } else { 1.0 },
  }

  "M {tip.apply(Point(-3.5, 6.0)).svg()} L {tip.origin.svg()} L {tip.apply(Point(3.5, 6.0)).svg()}"
}
