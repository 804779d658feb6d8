// The drawings of hands. Each is defined once, and the rest of the page refers to it.
import ./anatomy { Digit, digit }
import ./geometry { Curve, Point }
import ./maze { Finger, Pose }
import ./treasures { Treasure }
import ./trinkets

const palm = "M -31 -4 C -33 -22 -54 -34 -54 -70 L -54 -132 Q -14 -156 54 -126 L 55 -72 C 55 -36 33 -24 31 -4 Z"

pub view Definitions() {
  <svg class="definitions" aria-hidden="true">
    <defs>
      for pose in Pose.all {
        <Hand pose={pose}/>
        <TinyHand pose={pose}/>
      }
      <trinkets.Definitions/>
    </defs>
  </svg>
}

// The palm is painted over the roots of the raised fingers, so that they share one outline.
view Hand(pose: Pose) {
  <g id="pose-{pose.name}" class="pose-{pose.name}">
    <path class="palm-edge" d={palm}/>
    for finger in Finger.all {
      if not digit(pose, finger).is_over_palm { <RaisedFinger shape={digit(pose, finger)}/> }
    }
    <path class="palm" d={palm}/>
    <path
      class="palm-shade"
      d="M 55 -108 L 55 -72 C 55 -36 33 -24 31 -4 H 6 C 20 -30 48 -44 55 -108 Z"
    />
    <path
      class="crease"
      d="M -44 -98 Q -4 -84 -8 -32 M -42 -104 Q -4 -100 30 -70 M -18 -120 Q 8 -100 44 -104"
    />
    for finger in Finger.all {
      if digit(pose, finger).is_over_palm { <CurledFinger shape={digit(pose, finger)}/> }
    }
    <rect class="cuff" x="-43" y="-14" width="86" height="28" rx="9"/>
    <path class="ribbing" d="M -28 -7 v 14 m 14 0 v -14 m 14 0 v 14 m 14 0 v -14 m 14 0 v 14"/>
  </g>
}

// Most hands on the stage are a few pixels tall, and paint much faster as bare silhouettes.
view TinyHand(pose: Pose) {
  live fingers = Finger.all.map(finger => digit(pose, finger).curve.svg()).join(" ")

  <g id="tiny-{pose.name}" class="pose-{pose.name}">
    <path class="finger-edge" d={@fingers}/>
    <path class="finger" d={@fingers}/>
    <path class="palm" d={palm}/>
  </g>
}

view RaisedFinger(shape: Digit) {
  <path class="finger-edge" d={shape.curve.svg()}/>
  <path class="finger" d={shape.curve.svg()}/>
  <path class="crease" d="{joint(shape, 0.42)} {joint(shape, 0.74)}"/>
}

view CurledFinger(shape: Digit) {
  <path class="finger-edge" d={shape.curve.svg()}/>
  <path class="finger" d={shape.curve.svg()}/>
  <rect
    class="nail"
    x="-7"
    y="-5"
    width="14"
    height="16"
    rx="6"
    transform={shape.curve.placement_at(1.0).svg()}
  />
}

// The line across a finger, at this share of its length.
fn joint(shape: Digit, share: F64) -> Text {
  place = shape.curve.placement_at(share)
  Curve {
    start: place.apply(Point(-6.0, 0.0)),
    bend: place.apply(Point(0.0, 2.5)),
    end: place.apply(Point(6.0, 0.0)),
  }.svg()
}

// A small picture of a pose, to go beside its name.
pub view Portrait(pose: Pose, wearing: Treasure? = none) {
  <svg class="portrait" viewBox="-150 -254 276 276" aria-hidden="true">
    <use href="#pose-{pose.name}"/>
    if wearing is some(treasure) { <trinkets.Worn treasure={treasure} pose={pose}/> }
  </svg>
}

// A finger's number in its color, for use inside a drawing.
pub view Bead(finger: Finger, at: Point) {
  <g class="drawn-bead" data-finger={finger.name} transform="translate({at.svg()})">
    <circle r="6.5"/>
    <text y="3.2">{finger.number()}</text>
  </g>
}
