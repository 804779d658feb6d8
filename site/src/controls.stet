// The buttons that move through the maze.
import icons { Icon }
import ./artwork { Portrait }
import ./maze { Finger, Passage }
import ./play
import ./steering

const trail_steps_shown = 6

pub view Fingers() {
  <nav class="fingers" aria-label="Fingers">
    <button class="plain tile back" disabled={play.depth == 0} on.click={play.zoom_out()}>
      <Icon name={icons.zoom_out}/>
      <span>"Zoom out"</span>
    </button>
    for finger in Finger.all {
      child = play.maze.next(play.pose, finger)
      <button
        class="plain tile"
        data-finger={finger.name}
        aria-label="Take the {finger.label} to {child.label}"
        class.aimed={steering.aim == finger}
        on.click={play.dive(finger)}
      >
        <span class="bead">{finger.number()}</span>
        if not play.game.notebook.has(Passage { from: play.pose, finger }) {
          <span class="new">"new"</span>
        }
        <Portrait pose={child}/>
        <span class="name">{child.label}</span>
      </button>
    }
  </nav>
}

// The first hand and the last few, each of which can be zoomed out to.
pub view Trail() {
  live first_shown = max(play.depth - trail_steps_shown + 1, 1)

  <nav class="trail" aria-label="Trail" tabindex="-1">
    <ol>
      <Step depth={0}/>
      if @first_shown > 1 { <li class="gap">"+{(@first_shown - 1).with_commas()}"</li> }
      for depth in @first_shown..=play.depth { <Step depth={depth}/> }
    </ol>
  </nav>
}

view Step(depth: Int) {
  live fingers: List<Finger> = play.game.trail[..min(depth, play.depth)]
  live pose = play.maze.pose_after(@fingers)
  live label = "{@pose.label}, at depth {depth}"

  <li>
    if @fingers.last() is some(finger) {
      <span class="bead" data-finger={finger.name}>{finger.number()}</span>
    }
    <button
      class="plain"
      aria-label={@label}
      aria-current={depth == play.depth}
      data-tip={@label}
      on.click={play.zoom_out_to(depth)}
    >
      <Portrait pose={@pose}/>
    </button>
  </li>
}
