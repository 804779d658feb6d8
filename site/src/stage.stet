// The picture that the player zooms into.
import ./maze { Passage }
import ./play
import ./scene { Sprite, stage_radius }

pub view Stage() {
  <svg
    class="stage"
    viewBox="{-stage_radius} {-stage_radius} {2.0 * stage_radius} {2.0 * stage_radius}"
    role="img"
    aria-label="{play.pose.label}, with a smaller hand on each fingertip"
  >
    for sprite in scene.sprites(play.viewpoint) key sprite.hand.id() { <Hand sprite={sprite}/> }
  </svg>
}

view Hand(sprite: Sprite) {
  if sprite.mist > 0.0 {
    <circle class="mist" r="2000" fill-opacity={sprite.mist * 0.7}/>
  }
  <g
    class="hand"
    data-finger={sprite.hand.passage?.finger.name}
    transform={sprite.placement.svg()}
    data-depth={sprite.hand.depth}
  >
    if sprite.hand.depth == 0 { <Sleeve/> }
    <use href="#pose-{sprite.hand.pose.name}"/>
  </g>
}

view Sleeve() {
  <path class="sleeve" d="M -39 8 Q -58 40 -56 90 L -70 700 H 70 L 56 90 Q 58 40 39 8 Z"/>
  <path class="stripes" d="M -52 46 Q 0 58 52 46 M -54 86 Q 0 98 54 86 M -55 126 Q 0 138 55 126"/>
}
