// The notebook, which sketches the maze as the player discovers it.
import ./artwork { Bead }
import ./chooser
import ./maze { Passage, Pose, Region }
import ./play
import ./sketch { Arrow, spot_radius }

live noted = play.game.notebook
live met = sketch.poses_met(play.maze, @noted)
live arrows = sketch.arrows(play.maze, @noted)
live on_trail = Set.of(play.maze.passages_along(play.game.trail))
live sought = play.request.map(request => play.hiding.place(request.treasure).from)

pub view Notebook() {
  <section class="notebook" aria-label="Notebook">
    <header>
      <h2>"Notebook"</h2>
      <chooser.Button/>
      <p class="tally">
        "{@met.size} of {Pose.all.size} poses · {@noted.size} of {maze.passage_count} passages"
      </p>
    </header>
    <svg
      class="map"
      viewBox="0 0 {sketch.width} {sketch.height}"
      role="img"
      aria-label="A map of the passages taken"
    >
      for pose in Pose.all { <Spot pose={pose}/> }
      for arrow in @arrows key "{arrow.from.name} {arrow.to.name}" { <Link arrow={arrow}/> }
    </svg>
    <ul class="sr-only">
      for arrow in @arrows key "{arrow.from.name} {arrow.to.name}" { <li>{describe(arrow)}</li> }
    </ul>
    <p class="legend">
      for region in Region.all {
        if @met.any(pose => pose.region == region) {
          <span class="in-{region.name}">{region.label}</span>
        }
      }
      <span class="your-trail">"Your trail"</span>
      if @arrows.any(it => it.is_one_way(play.maze)) {
        <span class="one-way">
          <svg viewBox="-3 -9 36 18" aria-hidden="true">
            <path d="M 0 0 H 30"/>
            <path class="head" d="M 18 -7 L 30 0 L 18 7"/>
          </svg>
          "One way"
        </span>
      }
    </p>
  </section>
}

fn describe(arrow: Arrow) -> Text {
  fingers = arrow.fingers.map(it => it.label).join(" or ")
  warning = if arrow.is_one_way(play.maze) { ", one way" } else { "" }
  "{arrow.from.label} to {arrow.to.label}, by the {fingers}{warning}"
}

view Spot(pose: Pose) {
  <g
    class="spot in-{pose.region.name}"
    class.met={@met.has(pose)}
    class.here={pose == play.pose}
    class.sought={@sought == pose}
    transform="translate({sketch.spot(play.maze, pose).svg()})"
  >
    // An ellipse at an odd angle passes for a circle that was drawn by hand.
    <ellipse rx={spot_radius} ry={spot_radius - 2.5} transform="rotate({Int(pose) * 67})"/>
    if @met.has(pose) or @sought == pose {
      <use href="#pose-{pose.name}" transform="translate(2 15) scale(0.185)"/>
      <text class="name" y={sketch.name_baseline}>{pose.label}</text>
    } else {
      <text class="unknown" y="6">"?"</text>
    }
    if @sought == pose {
      <path class="cross" d="M 11 -14 q 7 6 13 15 m 1 -16 q -9 7 -15 17"/>
    }
  </g>
}

view Link(arrow: Arrow) {
  live is_on_trail =
    arrow.fingers.any(finger => @on_trail.has(Passage { from: arrow.from, finger }))

  <g
    class="arrow"
    class.one-way={arrow.is_one_way(play.maze)}
    data-from={arrow.from.name}
    data-to={arrow.to.name}
  >
    if @is_on_trail { <path class="highlight" d={arrow.curve(play.maze).svg()}/> }
    <path class="shaft" pathLength="1" d={arrow.curve(play.maze).svg()}/>
    <path class="head" d={arrow.head(play.maze)}/>
    for position, finger in arrow.fingers key finger {
      <Bead finger={finger} at={arrow.bead(play.maze, position)}/>
    }
  </g>
}
