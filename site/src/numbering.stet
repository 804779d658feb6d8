// Where each finger's number goes: on a part of it that shows, or beside it if a treasure fills it.
import ./anatomy { digit }
import ./geometry { Point }
import ./maze { Finger, Pose }
import ./treasures { Treasure }
import ./trinkets

// `worn` is the hand's treasure, whichever finger it's on.
pub fn spot(pose: Pose, finger: Finger, worn: Treasure?) -> Point {
  shape = digit(pose, finger)
  is_wearer = worn.map(it => trinkets.wearing_finger(pose, it)) == finger
  (share, aside) = crowded_place(pose, finger, worn)
    else usual_place(shape.is_over_palm, if is_wearer { worn } else { none })
  shape.curve.placement_at(share).apply(Point(aside, 0.0))
}

// A place is a share of the way from the knuckle to the tip, and a distance to the finger's right.
table usual_place(is_curled: Bool, wears: Treasure?) -> (F64, F64) {
  false | none           => (0.58, 0.0)
  false | some(:thimble) => (0.3, 0.0)
  false | some(:puppet)  => (0.5, -35.0)
  false | some(:ring)    => (0.85, 0.0)
  true  | none           => (0.2, 0.0)
  true  | some(:puppet)  => (-0.3, 33.0)
  true  | _              => (-0.3, 0.0)
}

// In these, the usual place is taken by another finger, the palm, the treasure, or a little hand
// that some maze grows.
table crowded_place(pose: Pose, finger: Finger, worn: Treasure?) -> (F64, F64)? {
  :good_luck         | :index or :middle | none or some(:ring)           => (0.92, 0.0)
  :good_luck         | :index            | some(:thimble)                => (0.15, -3.5)
  :good_luck         | :index            | some(:puppet)                 => (0.1, -32.0)
  :good_luck         | :middle           | some(:puppet)                 => (0.95, -2.0)
  :good_luck         | :middle           | some(:thimble)                => (0.25, 0.0)
  :thumbs_up         | :thumb            | some(:thimble)                => (0.58, 0.0)
  :point or :waiter  | :middle           | some(:puppet)                 => (0.45, 0.0)
  :promise           | :ring             | some(:puppet)                 => (0.85, -4.0)
  :promise or :shaka | :little           | some(:puppet)                 => (0.25, 35.0)
  :okay or :teacup   | :index            | some(:puppet)                 => (0.1, 0.0)
  :pinch or :beckon  | :index            | some(:puppet)                 => (0.13, 0.0)
  :fist              | :thumb            | _                             => (0.55, 0.0)
  :fist              | :middle           | some(:puppet)                 => (0.05, -3.0)
  :fist              | :ring             | some(:thimble)                => (0.45, -1.0)
  :promise           | :thumb            | _                             => (0.65, 0.0)
  :shaka             | :thumb            | _                             => (0.82, 0.0)
  :shaka             | :little           | some(:ring)                   => (0.9, 0.0)
  :teacup            | :index            | some(:thimble) or some(:ring) => (0.14, 0.0)
  :vulcan            | :middle           | some(:puppet)                 => (0.47, 3.0)
  _                  | _                 | _                             => none
}
