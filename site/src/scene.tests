fn sprite_of(camera: Camera, trail: [Finger]) -> Sprite {
  sprites(camera).first_where(it => it.hand == hand_after(trail)) else panic("it isn't in sight")
}

fn are_close(a: Placement, b: Placement, tolerance: F64) -> Bool {
  [Point(0.0, 0.0), Point(0.0, -200.0)].all(it => a.apply(it).distance_to(b.apply(it)) < tolerance)
}

test "at rest, the hand is upright and its five children are on the stage" (trail: List<Finger>) {
  camera = Camera(trail)
  here = sprite_of(camera, trail)
  expect here.hand.pose == maze.pose_after(trail) and here.placement.angle.abs() < 1e-9
  for finger in Finger.all {
    child = sprite_of(camera, trail + [finger])
    tip = child.placement.apply(Point(0.0, -240.0))
    expect child.hand.pose == here.hand.pose.next(finger)
    expect max(tip.x.abs(), tip.y.abs()) < stage_radius
  }
}

test "a dive starts and ends without a jump" (trail: List<Finger>, finger: Finger) {
  deeper = trail + [finger]
  var camera = Camera(trail)
  camera.fly(deeper, 0.0001)
  expect are_close(
    sprite_of(camera, deeper).placement,
    sprite_of(Camera(trail), deeper).placement,
    1.0,
  )

  while camera.distance_to(deeper) > 0.0005 { camera.fly(deeper, 0.002) }
  expect not camera.is_at(deeper)
  expect are_close(
    sprite_of(camera, deeper).placement,
    sprite_of(Camera(deeper), deeper).placement,
    1.0,
  )
}

test "there are never many hands to paint, and no two share an id" (
  trail: List<Finger>,
  moment: u8,
) {
  var camera = Camera(trail)
  camera.fly([], F64(moment) / 1000.0)
  ids = sprites(camera).map(it => it.hand.id())
  expect ids.size < 400 and Set.of(ids).size == ids.size
}

test "the view a hundred thousand hands deep is just as it is ten deep" {
  shallow = sprites(Camera(List.filled(10, Finger.middle)))
  deep = sprites(Camera(List.filled(100_000, Finger.middle)))
  expect deep.map(it => it.placement) == shallow.map(it => it.placement)
}

test "pointing at the palm of any small hand picks the finger that it grows from" {
  for pose in Pose.all {
    for finger in Finger.all {
      palm = at_rest(pose).nest(digit(pose, finger).socket).apply(Point(0.0, -100.0))
      expect nearest_finger(pose, palm) == finger
    }
  }
}

test "a click on the thumb of Vulcan's last little hand doesn't take the hand beside it" {
  little_hand = at_rest(:vulcan).nest(digit(:vulcan, :little).socket)
  expect nearest_finger(:vulcan, little_hand.apply(digit(:love_you, :thumb).curve.end)) == :little
}
