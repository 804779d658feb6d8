// The picture that the player zooms into.
import ./anatomy { digit }
import ./artwork { Bead }
import ./geometry { Point }
import ./maze { Finger }
import ./play
import ./scene { Sprite, stage_radius }
import ./steering

const tiny_scale = 0.05

pub view Stage() {
  <svg
    class="stage"
    viewBox="{-stage_radius} {-stage_radius} {2.0 * stage_radius} {2.0 * stage_radius}"
    role="img"
    aria-label="{play.pose.label}, with a smaller hand on each fingertip"
    class.aiming={steering.aim is not none}
    on.pointerdown={steering.press(event)}
    on.pointermove={steering.move(event)}
    on.pointerup={steering.lift(event)}
    on.pointercancel={steering.cancel(event)}
    on.pointerleave={steering.leave()}
    on.wheel.prevent={steering.turn_wheel(event)}
  >
    for sprite in scene.sprites(play.viewpoint) key sprite.hand.id() { <Hand sprite={sprite}/> }
    if play.has_arrived {
      for finger in Finger.all { <Signpost finger={finger}/> }
    }
  </svg>
}

// A finger's number, and a halo round its hand while the pointer is there.
view Signpost(finger: Finger) {
  live shape = digit(play.pose, finger)
  live place = scene.at_rest(play.pose)
  live child = @place.nest(@shape.socket)

  <g class="signpost">
    <Bead
      finger={finger}
      at={@place.apply(@shape.curve.at(if @shape.is_over_palm { 0.2 } else { 0.58 }))}
    />
    if steering.aim == finger {
      middle = @child.apply(Point(0.0, -125.0))
      <circle
        class="halo"
        data-finger={finger.name}
        cx={middle.x}
        cy={middle.y}
        r={165.0 * @child.scale}
      />
    }
  </g>
}

view Hand(sprite: Sprite) {
  if sprite.mist > 0.0 {
    <circle class="mist" r="2000" fill-opacity={sprite.mist * 0.7}/>
  }
  <g
    class="hand"
    data-finger={sprite.hand.passage?.finger.name}
    transform={sprite.placement.svg()}
    data-depth={sprite.hand.depth}
  >
    if sprite.hand.depth == 0 { <Sleeve/> }
    if sprite.placement.scale < tiny_scale {
      <use href="#tiny-{sprite.hand.pose.name}"/>
    } else {
      <use href="#pose-{sprite.hand.pose.name}"/>
    }
  </g>
}

view Sleeve() {
  <path class="sleeve" d="M -39 8 Q -58 40 -56 90 L -70 700 H 70 L 56 90 Q 58 40 39 8 Z"/>
  <path class="stripes" d="M -52 46 Q 0 58 52 46 M -54 86 Q 0 98 54 86 M -55 126 Q 0 138 55 126"/>
}
