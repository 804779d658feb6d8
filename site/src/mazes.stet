// Makes each maze from its number. Saves and friends' scores depend on every random draw here, and
// on their order, so mazes.tests holds all the results still.
import random { Rng }
import ./maze { Cell, Cells, Children, Maze, MazeNumber, Pose, Region, first_pose }

const last_column = 6

pub fn numbered(number: MazeNumber) -> Maze {
  claim result.number == number

  if number == 1 { return original_maze() }

  var rng = random.new(number)
  cells = seat_poses(edit rng)
  doors = pick_doors(edit rng, cells)
  loop {
    if Maze.checked(number, cells, grow_children(edit rng, cells, doors)) is some(maze) {
      return maze
    }
  }
}

// Each region keeps its part of the map, or the mirror image of that, and its poses change places.
fn seat_poses(edit rng: Rng) -> Cells {
  is_mirrored = rng.below(2) == 1
  var cells = [(0, 0); 18]
  for region in Region.all {
    poses = Pose.all.filter(pose => pose.region == region)
    var seats = poses.map(original_cell)
    rng.shuffle(edit seats)
    for at, (column, row) in seats {
      cells[Int(poses[at])] = (if is_mirrored { last_column - column } else { column }, row)
    }
  }

  cells
}

// The poses that an arrow can go to without crossing another: next door, or down the map's side,
// where there's no room for a second arrow to come back.
fn neighbors(cells: Cells, pose: Pose) -> List<Pose> {
  (column, row) = cells[Int(pose)]
  Pose.all.filter(other => {
    apart = ((cells[Int(other)].0 - column).abs(), cells[Int(other)].1 - row)
    apart is (2, 0) | (1, 1) | (1, -1) or apart == (0, 2) and (column == 0 or column == last_column)
  })
}

// A passage to a later region, which is one way.
data Door { from: Pose, to: Pose }

// Picks a door from each region to the next, and then up to three more.
fn pick_doors(edit rng: Rng, cells: Cells) -> List<Door> {
  var spare = Pose.all.flat_map(from => neighbors(cells, from).map(to => Door { from, to }))
  spare.retain(door => Int(door.to.region) > Int(door.from.region))
  rng.shuffle(edit spare)

  var doors = List<Door>()
  for regions in [(Region.schoolyard, Region.rock_show), (Region.rock_show, Region.tea_party)] {
    at = spare.find_where(door => (door.from.region, door.to.region) == regions)
    doors.push(spare.remove(at else panic("two regions don't touch")))
  }

  doors + spare[..rng.below(4)]
}

// As in Maze 1, a pose repeats itself on one finger, and at most two lead to the same neighbor.
fn grow_children(edit rng: Rng, cells: Cells, doors: [Door]) -> Children {
  var children = [[first_pose; 5]; 18]
  for pose in Pose.all {
    nearby = neighbors(cells, pose).filter(other => other.region == pose.region)
    var choices = nearby + nearby
    rng.shuffle(edit choices)
    wanted = [pose] + doors.filter(door => door.from == pose).map(door => door.to) + choices

    edit grown = children[Int(pose)]
    for at in 0..grown.size { grown[at] = wanted[at] }
    rng.shuffle(edit grown)
  }

  children
}

pub const original = original_maze()

fn original_maze() -> Maze {
  var cells = [(0, 0); 18], children = [[first_pose; 5]; 18]
  for pose in Pose.all {
    cells[Int(pose)] = original_cell(pose)
    children[Int(pose)] = original_children(pose)
  }

  Maze.checked(1, cells, children) else panic("Maze 1 breaks a rule")
}

// The poses that grow from a pose's fingertips, from its thumb to its little finger. Saved games
// depend on every entry, so maze.tests holds them all still.
table original_children(pose: Pose) -> [Pose; 5] {
  :high_five => [:thumbs_up, :peace, :high_five, :point, :promise]
  :thumbs_up => [:thumbs_up, :peace, :high_five, :peace, :high_five]
  :peace     => [:thumbs_up, :point, :good_luck, :peace, :point]
  :good_luck => [:thumbs_up, :good_luck, :thumbs_up, :horns, :peace]
  :point     => [:promise, :point, :peace, :promise, :peace]
  :promise   => [:high_five, :okay, :promise, :high_five, :okay]
  :okay      => [:point, :okay, :point, :promise, :teacup]
  :horns     => [:love_you, :horns, :fist, :fist, :love_you]
  :fist      => [:horns, :love_you, :fist, :horns, :love_you]
  :love_you  => [:shaka, :fist, :shaka, :fist, :love_you]
  :shaka     => [:horns, :shaka, :vulcan, :love_you, :horns]
  :vulcan    => [:shaka, :beckon, :love_you, :vulcan, :love_you]
  :teacup    => [:three, :four, :three, :teacup, :four]
  :three     => [:beckon, :teacup, :three, :beckon, :four]
  :four      => [:beckon, :waiter, :four, :teacup, :beckon]
  :waiter    => [:pinch, :teacup, :waiter, :four, :teacup]
  :pinch     => [:four, :beckon, :pinch, :waiter, :four]
  :beckon    => [:four, :three, :beckon, :three, :four]
}

table original_cell(pose: Pose) -> Cell {
  :good_luck => (0, 0)
  :peace     => (2, 0)
  :point     => (4, 0)
  :okay      => (6, 0)
  :thumbs_up => (1, 1)
  :high_five => (3, 1)
  :promise   => (5, 1)
  :horns     => (0, 2)
  :fist      => (2, 2)
  :three     => (4, 2)
  :teacup    => (6, 2)
  :love_you  => (1, 3)
  :beckon    => (3, 3)
  :four      => (5, 3)
  :shaka     => (0, 4)
  :vulcan    => (2, 4)
  :pinch     => (4, 4)
  :waiter    => (6, 4)
}
