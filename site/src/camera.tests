test "a flight backs out along the old trail, and then goes in along the new one" (
  from: List<Finger>,
  to: List<Finger>,
) {
  var camera = Camera(from), has_turned = false
  for _ in 0..200 {
    before = camera.depth
    camera.fly(to, 0.05)
    if camera.depth > before { has_turned = true }
    if has_turned {
      expect camera.depth >= before and camera.rail == to
    } else {
      expect camera.rail[..camera.level()] == from[..camera.level()]
    }
  }

  expect camera.is_at(to) and camera.rail[..camera.level()] == to
}

test "it turns at the fork, and no higher" {
  var camera = Camera([:thumb, :ring, :ring]), highest = 3.0
  expect camera.distance_to([:thumb, :index]) == 3.0
  for _ in 0..100 {
    camera.fly([:thumb, :index], 0.05)
    highest = min(highest, camera.depth)
  }

  expect highest == 1.0 and camera.depth == 2.0
}

test "it's back from ten thousand hands deep within six seconds" {
  var camera = Camera(List.filled(10_000, Finger.middle))
  for _ in 0..360 { camera.fly([], 1.0 / 60.0) }
  expect camera.depth == 0.0
}

test "a slide keeps its finger until it reaches a whole hand, and never passes the top" {
  var camera = Camera([])
  camera.slide(0.5, :ring)
  camera.slide(9.0, :thumb)
  expect camera.is_at([:ring])
  camera.slide(-9.0, :thumb)
  camera.slide(-9.0, :thumb)
  expect camera.is_at([])
  camera.slide(1.0, :thumb)
  expect camera.is_at([:thumb])
}
