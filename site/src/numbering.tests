import ./geometry { toward }
import ./helpers { largest_number_radius }
import ./scene

// No hand is drawn farther than this from its wrist, with all that grows from it.
const hand_reach = 380.0

// Whether some maze could grow a hand over this point of a pose, within so many generations.
fn may_be_overgrown(pose: Pose, point: Point, generations: Int) -> Bool {
  generations > 0 and Finger.all.any(finger => {
    inner = digit(pose, finger).socket.inverse().apply(point)
    inner.length() < hand_reach and Pose.all.any(child => {
      Int(child.region) >= Int(pose.region)
        and (anatomy.covers(child, inner) or may_be_overgrown(child, inner, generations - 1))
    })
  })
}

test "no number lies on a little hand, whichever poses a maze grows there" {
  set_time_limit(120s)
  var overgrown = List<Text>()
  for pose in Pose.all {
    reach = largest_number_radius / scene.at_rest(pose).scale
    for finger in Finger.all {
      for worn in [none] + Treasure.all.map(it => some(it)) {
        middle = spot(pose, finger, worn)
        points = [middle] + List.filled_by(12, hour => middle + toward(30.0 * F64(hour), reach))
        if points.any(point => may_be_overgrown(pose, point, 2)) {
          overgrown.push("{pose.name} {finger.name} {worn?.name else "bare"}")
        }
      }
    }
  }

  expect overgrown.join(", ") == ""
}
