// The drawings of the treasures. Each is drawn on a finger that points up from the origin.
import ./anatomy { digit }
import ./maze { Finger, Pose }
import ./treasures { Treasure }

pub view Definitions() {
  <g id="trinket-thimble" class="trinket">
    <path fill="#dfe7f0" d="M -20 24 L -16 -4 Q -15 -17 0 -17 Q 15 -17 16 -4 L 20 24 Z"/>
    <path class="dimples" d="M -8 -6 h 17 M -12 2 h 25 M -8 10 h 17 M -12 17 h 25"/>
    <rect fill="#a9b8cc" x="-23" y="22" width="46" height="10" rx="5"/>
  </g>
  <g id="trinket-puppet" class="trinket">
    <path fill="#3f8fe0" d="M -17 24 L -24 58 Q 0 66 24 58 L 17 24 Z"/>
    <path
      fill="#f58634"
      d="M -27 10 L -30 -28 L -11 -15 H 11 L 30 -28 L 27 10 L 33 18 Q 18 38 0 38 Q -18 38 -33 18 Z"
    />
    <path
      fill="#fff7ea"
      stroke="none"
      d="M -29 19 Q -8 8 0 24 Q 8 8 29 19 Q 16 36 0 36 Q -16 36 -29 19 Z"
    />
    <path class="features" d="M -12 5 v 2 M 12 5 v 2 M -1 24 h 2"/>
    <path fill="#ffd24d" d="M 0 44 l -13 -7 v 14 l 26 -14 v 14 Z"/>
  </g>
  <g id="trinket-ring" class="trinket">
    <path fill="#ffc629" d="M -20 -8 Q 0 -2 20 -8 V 7 Q 0 13 -20 7 Z"/>
    <path fill="#b5f1ff" d="M -9 -14 H 9 L 16 -4 L 0 15 L -16 -4 Z"/>
    <path class="facets" d="M -16 -4 H 16 M -3 -14 L -6 -4 L 0 15 L 6 -4 L 3 -14"/>
  </g>
}

table usual_finger(treasure: Treasure) -> Finger {
  :thimble => :middle
  :puppet  => :index
  :ring    => :ring
}

// A treasure moves to a raised finger if its usual one is curled, so that it's easy to see.
pub fn wearing_finger(pose: Pose, treasure: Treasure) -> Finger {
  choices = [usual_finger(treasure), :index, :little, :thumb]
  choices.first_where(finger => not digit(pose, finger).is_over_palm) else usual_finger(treasure)
}

// This goes over a drawing of the pose.
pub view Worn(treasure: Treasure, pose: Pose) {
  live curve = digit(pose, wearing_finger(pose, treasure)).curve

  <use
    href="#trinket-{treasure.name}"
    transform={@curve.placement_at(if treasure == :ring { 0.5 } else { 0.95 }).svg()}
  />
}

// A treasure by itself.
pub view Loose(treasure: Treasure) {
  <svg viewBox="-50 -34 100 100" aria-hidden="true">
    match treasure {
      :thimble => <use href="#trinket-thimble" transform="translate(0 5) scale(1.4)"/>
      :puppet => <use href="#trinket-puppet"/>
      :ring => {
        <circle class="hoop-edge" cy="32" r="22"/>
        <circle class="hoop" cy="32" r="22"/>
        <use href="#trinket-ring" transform="translate(0 -2) scale(1.2)"/>
      }
    }
  </svg>
}
