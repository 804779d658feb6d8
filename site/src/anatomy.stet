// The shape of each pose. A hand is seen from its palm, with its wrist at the origin and its thumb
// on the left, and is about 240 units tall.
import ./geometry { Curve, Placement, Point, toward }
import ./maze { Finger, Pose }

// A finger as it's drawn, and where the next hand sits on its tip.
pub data Digit { curve: Curve, socket: Placement, is_over_palm: Bool = false }

// A lean turns the next hand away from the finger's own line, to keep it clear of its neighbors.
type Bend =
  | raised(angle: F64, lean: F64)
  | curled
  | arched(bend_x: F64, bend_y: F64, tip_x: F64, tip_y: F64, lean: F64)

const finger_width = 31.0

const thumb_out = Bend.arched(-74.0, -58.0, -100.0, -98.0, -14.0)
const thumb_wide = Bend.arched(-72.0, -66.0, -112.0, -74.0, 12.0)
const thumb_high = Bend.arched(-82.0, -80.0, -88.0, -150.0, -6.0)
const thumb_ringed = Bend.arched(-100.0, -62.0, -104.0, -108.0, -88.0)
const index_ringed = Bend.arched(-72.0, -206.0, -102.0, -134.0, 100.0)

table bends(pose: Pose) -> [Bend; 5] {
  :high_five => [thumb_out, :raised(-20.0, -8.0), :raised(-4.0, 0.0), :raised(13.0, 5.0), :raised(34.0, 12.0)]
  :thumbs_up => [thumb_high, :curled, :curled, :curled, :curled]
  :peace     => [:curled, :raised(-18.0, -4.0), :raised(12.0, 4.0), :curled, :curled]
  :good_luck => [:curled, :raised(24.0, 6.0), :raised(-22.0, -6.0), :curled, :curled]
  :point     => [:curled, :raised(2.0, 6.0), :curled, :curled, :curled]
  :promise   => [:curled, :curled, :curled, :curled, :raised(8.0, -4.0)]
  :okay      => [thumb_ringed, index_ringed, :raised(-4.0, -4.0), :raised(13.0, 5.0), :raised(34.0, 12.0)]
  :horns     => [:curled, :raised(-9.0, 0.0), :curled, :curled, :raised(13.0, 0.0)]
  :fist      => [:curled, :curled, :curled, :curled, :curled]
  :love_you  => [thumb_wide, :raised(-6.0, 0.0), :curled, :curled, :raised(13.0, 0.0)]
  :shaka     => [thumb_wide, :curled, :curled, :curled, :raised(44.0, 4.0)]
  :vulcan    => [thumb_wide, :raised(-15.0, -32.0), :raised(-15.0, 14.0), :raised(17.0, -6.0), :raised(17.0, 38.0)]
  :teacup    => [thumb_ringed, index_ringed, :curled, :curled, :arched(44.0, -166.0, 72.0, -188.0, -8.0)]
  :three     => [:curled, :raised(-20.0, -8.0), :raised(-2.0, 0.0), :raised(17.0, 8.0), :curled]
  :four      => [:curled, :raised(-20.0, -8.0), :raised(-4.0, 0.0), :raised(13.0, 5.0), :raised(32.0, 14.0)]
  :waiter    => [thumb_wide, :raised(-2.0, 0.0), :curled, :curled, :curled]
  :pinch     => [:arched(-72.0, -102.0, -116.0, -110.0, -24.0), :arched(-56.0, -186.0, -114.0, -152.0, 52.0), :curled, :curled, :curled]
  :beckon    => [:curled, :arched(-56.0, -244.0, 4.0, -196.0, -48.0), :curled, :curled, :curled]
}

table knuckle(finger: Finger) -> Point {
  :thumb  => Point(-30.0, -40.0)
  :index  => Point(-42.0, -134.0)
  :middle => Point(-14.0, -141.0)
  :ring   => Point(14.0, -138.0)
  :little => Point(42.0, -128.0)
}

table length(finger: Finger) -> F64 {
  :middle => 90.0
  :little => 66.0
  else    => 82.0
}

const digits: List<List<Digit>> = Pose.all.map(pose => {
  Finger.all.map(finger => shape(finger, bends(pose)[Int(finger)]))
})

pub fn digit(pose: Pose, finger: Finger) -> Digit { digits[Int(pose)][Int(finger)] }

fn shape(finger: Finger, bend: Bend) -> Digit {
  start = knuckle(finger)
  match bend {
    :raised(angle, lean) => {
      middle = start + toward(angle * 0.8, length(finger) / 2.0)
      sprouting(
        Curve { start, bend: middle, end: start + toward(angle, length(finger)) },
        lean,
        0.31,
      )
    }
    :arched(bend_x, bend_y, tip_x, tip_y, lean) => {
      sprouting(Curve { start, bend: Point(bend_x, bend_y), end: Point(tip_x, tip_y) }, lean, 0.29)
    }
    :curled => Digit { ..curled(finger), is_over_palm: true }
  }
}

// The thumb lies across the heel of the hand, and the others hang down in a fan above it.
fn curled(finger: Finger) -> Digit {
  if finger == :thumb {
    across = Curve {
      start: Point(-50.0, -62.0),
      bend: Point(-58.0, -40.0),
      end: Point(-14.0, -40.0),
    }

    return sprouting(across, 0.0, 0.19)
  }

  start = knuckle(finger) + Point(0.0, -14.0)
  end = start + Point(0.0, 34.0)
  sprouting(Curve { start, bend: (start + end) / 2.0, end }, start.x * -0.55, 0.175)
}

fn sprouting(curve: Curve, lean: F64, scale: F64) -> Digit {
  // The angle is kept within a half turn, so that the camera goes the short way round.
  angle = (curve.placement_at(1.0).angle + lean + 180.0).floor_mod(360.0) - 180.0
  Digit { curve, socket: Placement { origin: curve.end + toward(angle, 10.0), angle, scale } }
}

// Whether a point is on the palm or a finger of this pose.
pub fn covers(pose: Pose, point: Point) -> Bool {
  if point.x.abs() <= 55.0 and -145.0 <= point.y <= 14.0 { return true }

  for shown in digits[Int(pose)] {
    for step in 0..=20 {
      if shown.curve.at(F64(step) / 20.0).distance_to(point) <= finger_width / 2.0 { return true }
    }
  }

  false
}

// Where a square from -1 to 1 has to go, to take in a pose and the hands that grow from it.
pub fn frame(pose: Pose) -> Placement {
  var low = Point(-70.0, -175.0), high = Point(70.0, 25.0)
  for finger in Finger.all {
    tip = digit(pose, finger).socket.apply(Point(0.0, -330.0))
    low = Point(min(low.x, tip.x), min(low.y, tip.y))
    high = Point(max(high.x, tip.x), max(high.y, tip.y))
  }

  Placement { origin: (low + high) / 2.0, scale: max(high.x - low.x, high.y - low.y) / 2.0 + 12.0 }
}

test "every fingertip carries a smaller hand" {
  for pose in Pose.all {
    for finger in Finger.all {
      shown = digit(pose, finger)
      expect 0.1 < shown.socket.scale < 0.4
      expect shown.socket.origin.distance_to(shown.curve.end) < 12.0
    }
  }
}

test "no two poses look the same" {
  for shown in digits { expect digits.count(other => other == shown) == 1 }
}
