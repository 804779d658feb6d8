import ./geometry { toward }
import ./helpers { largest_number_radius }
import ./maze { MazeNumber, maze_count }
import ./mazes { original }

fn sprite_of(camera: Camera, trail: [Finger]) -> Sprite {
  sprites(original, camera).first_where(it => it.hand == hand_after(original, trail))
    else panic("it isn't in sight")
}

fn are_close(a: Placement, b: Placement, tolerance: F64) -> Bool {
  [Point(0.0, 0.0), Point(0.0, -200.0)].all(it => a.apply(it).distance_to(b.apply(it)) < tolerance)
}

test "at rest, the hand is upright and its five children are on the stage" (trail: List<Finger>) {
  camera = Camera(trail)
  here = sprite_of(camera, trail)
  expect here.hand.pose == original.pose_after(trail) and here.placement.angle.abs() < 1e-9
  for finger in Finger.all {
    child = sprite_of(camera, trail + [finger])
    tip = child.placement.apply(Point(0.0, -240.0))
    expect child.hand.pose == original.next(here.hand.pose, finger)
    expect max(tip.x.abs(), tip.y.abs()) < stage_radius
  }
}

test "a dive starts and ends without a jump" (trail: List<Finger>, finger: Finger) {
  deeper = trail + [finger]
  var camera = Camera(trail)
  camera.fly(deeper, 0.0001)
  expect are_close(
    sprite_of(camera, deeper).placement,
    sprite_of(Camera(trail), deeper).placement,
    1.0,
  )

  while camera.distance_to(deeper) > 0.0005 { camera.fly(deeper, 0.002) }
  expect not camera.is_at(deeper)
  expect are_close(
    sprite_of(camera, deeper).placement,
    sprite_of(Camera(deeper), deeper).placement,
    1.0,
  )
}

test "there are never many hands to paint, and no two share an id" (
  number: MazeNumber,
  trail: List<Finger>,
  moment: u8,
) {
  var camera = Camera(trail)
  camera.fly([], F64(moment) / 1000.0)
  ids = sprites(mazes.numbered(each(1, number)), camera).map(it => it.hand.id())
  expect ids.size < 400 and Set.of(ids).size == ids.size
}

test "the view a hundred thousand hands deep is just as it is ten deep" {
  shallow = sprites(original, Camera(List.filled(10, Finger.middle)))
  deep = sprites(original, Camera(List.filled(100_000, Finger.middle)))
  expect deep.map(it => it.placement) == shallow.map(it => it.placement)
}

test "pointing at the palm of any small hand picks the finger that it grows from, in every maze" {
  set_time_limit(120s)
  all_mazes = List.filled_by(maze_count, at => mazes.numbered(at + 1))
  for pose in Pose.all {
    for finger in Finger.all {
      palm = at_rest(pose).nest(digit(pose, finger).socket).apply(Point(0.0, -100.0))
      for maze in all_mazes { expect nearest_finger(maze, pose, palm) == finger }
    }
  }
}

test "a click on the thumb of Vulcan's last little hand doesn't take the hand beside it" {
  little_hand = at_rest(:vulcan).nest(digit(:vulcan, :little).socket)
  expect nearest_finger(original, :vulcan, little_hand.apply(digit(:love_you, :thumb).curve.end))
    == :little
}

// Whether the little hand on this finger is drawn at a point of the stage. The sizes are those of
// artwork.stet's palm, and of a finger's stroke in artwork.css.
fn is_drawn_at(pose: Pose, finger: Finger, point: Point) -> Bool {
  spot = at_rest(pose).nest(digit(pose, finger).socket).inverse().apply(point)
  if spot.x.abs() <= 55.0 and -145.0 <= spot.y <= 14.0 { return true }

  Finger.all.any(its_finger => {
    curve = digit(original.next(pose, finger), its_finger).curve
    List.filled_by(21, at => curve.at(F64(at) / 20.0)).any(it => it.distance_to(spot) <= 15.5)
  })
}

test "pointing anywhere on a little hand picks it, unless another is drawn there too" {
  set_time_limit(120s)
  pose = each(Pose.all)
  for x in -200..=200 by 4 {
    for y in -200..=200 by 4 {
      point = Point(F64(x), F64(y))
      [only] = Finger.all.filter(it => is_drawn_at(pose, it, point)) else continue
      expect nearest_finger(original, pose, point) == only
    }
  }
}

test "pointing anywhere on a finger's number picks that finger, whatever the hand wears" {
  (pose, finger) = (each(Pose.all), each(Finger.all))
  radius = each(6.5, largest_number_radius)
  for worn in [none] + Treasure.all.map(it => some(it)) {
    middle = at_rest(pose).apply(numbering.spot(pose, finger, worn))
    for point in [middle] + List.filled_by(12, hour => middle + toward(30.0 * F64(hour), radius)) {
      expect max(point.x.abs(), point.y.abs()) < stage_radius
      expect nearest_finger(original, pose, point, worn: worn) == finger
    }
  }
}
