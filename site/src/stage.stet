// The picture that the player zooms into.
import ./anatomy { digit }
import ./artwork { Bead }
import ./camera_rig
import ./geometry { Point }
import ./maze { Finger }
import ./numbering
import ./play
import ./scene { Sprite, stage_radius }
import ./steering
import ./trinkets

const tiny_scale = 0.05

pub view Stage() {
  <svg
    class="stage"
    viewBox="{-stage_radius} {-stage_radius} {2.0 * stage_radius} {2.0 * stage_radius}"
    role="img"
    aria-label="{play.pose.label}, with a smaller hand on each fingertip"
    class.aiming={steering.aim is not none}
    on.pointerdown={steering.press(event)}
    on.pointermove={steering.move(event)}
    on.pointerup={steering.lift(event)}
    on.pointercancel={steering.cancel(event)}
    on.pointerleave={steering.leave()}
    on.wheel.prevent={steering.turn_wheel(event)}
  >
    <radialGradient id="sunlight" r="1">
      <stop offset="0.1" stop-color="#ffe28a" stop-opacity="0.95"/>
      <stop offset="1" stop-color="#ffb62e" stop-opacity="0"/>
    </radialGradient>
    for sprite in scene.sprites(play.maze, camera_rig.camera) key sprite.hand.id() {
      <Hand sprite={sprite}/>
    }
    if camera_rig.has_arrived {
      for finger in Finger.all { <Signpost finger={finger}/> }
    }
  </svg>
}

// A finger's number, and a halo round its hand while the pointer is there.
view Signpost(finger: Finger) {
  live shape = digit(play.pose, finger)
  live place = scene.at_rest(play.pose)
  live child = @place.nest(@shape.socket)

  <g class="signpost">
    <Bead finger={finger} at={@place.apply(numbering.spot(play.pose, finger, play.worn))}/>
    if steering.aim == finger {
      middle = @child.apply(Point(0.0, -125.0))
      <circle
        class="halo"
        data-finger={finger.name}
        cx={middle.x}
        cy={middle.y}
        r={165.0 * @child.scale}
      />
    }
  </g>
}

view Hand(sprite: Sprite) {
  live hand = sprite.hand
  live treasure = play.hiding.treasure_at(try @hand.passage)

  if sprite.mist > 0.0 {
    <circle class="mist" r="2000" fill-opacity={sprite.mist * 0.78}/>
  }
  <g
    class="hand"
    data-finger={@hand.passage?.finger.name}
    data-depth={@hand.depth}
    transform={sprite.placement.svg()}
  >
    if @hand.depth == 0 { <Sleeve/> }
    if @treasure is not none and sprite.mist > 0.0 { <Sunburst depth={@hand.depth}/> }
    if sprite.placement.scale < tiny_scale {
      <use href="#tiny-{@hand.pose.name}"/>
    } else {
      <use href="#pose-{@hand.pose.name}"/>
    }
    if @treasure is some(treasure) {
      <trinkets.Worn treasure={treasure} pose={@hand.pose}/>
      if not play.game.found.has(treasure) { <Glint hand_scale={sprite.placement.scale}/> }
    }
  </g>
}

// A glint shrinks more slowly than its hand does, so it gives away a treasure that's still tiny.
view Glint(hand_scale: F64) {
  <g transform="translate(70 -190) scale({1.3 / hand_scale.pow(0.8)})">
    <path class="glint" d="M 0 -16 Q 2 -2 16 0 Q 2 2 0 16 Q -2 2 -16 0 Q -2 -2 0 -16 Z"/>
  </g>
}

// Rays behind a hand that has a treasure, which are brightest when the camera is on it.
view Sunburst(depth: Int) {
  live brightness = max(1.0 - (camera_rig.camera.depth - F64(depth)).abs(), 0.0)

  <circle
    class="sunburst"
    stroke="url(#sunlight)"
    cy="-130"
    r="160"
    pathLength="36"
    stroke-opacity={@brightness}
  />
}

view Sleeve() {
  <path class="sleeve" d="M -39 8 Q -58 40 -56 90 L -70 700 H 70 L 56 90 Q 58 40 39 8 Z"/>
  <path class="stripes" d="M -52 46 Q 0 58 52 46 M -54 86 Q 0 98 54 86 M -55 126 Q 0 138 55 126"/>
}
