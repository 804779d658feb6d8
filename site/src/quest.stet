// The card that says what to look for, and how the hunt is going.
import icons { Icon }
import ./artwork { Portrait }
import ./game { Request }
import ./play
import ./scores
import ./treasures { Treasure }
import ./trinkets

live par = game.par(play.maze, play.hiding)

pub view Quest() {
  <section class="quest" aria-label="The hunt" tabindex="-1">
    <div class="errand" aria-live="polite">
      if play.request is some(request) {
        <Wanted request={request}/>
      } else if play.game.is_won() {
        <Won/>
      } else {
        <NothingInReach/>
      }
    </div>
    <footer>
      <Shelf/>
      <p class="score">"{play.game.dives.with_noun("dive", "dives")} taken · par {@par}"</p>
    </footer>
  </section>
}

view Wanted(request: Request) {
  live place = play.hiding.place(request.treasure)
  live passed_over = play.game.passed_over(request.treasure)

  <div>
    <h2>"Find the {request.treasure.name}"</h2>
    <p class="clue">
      "Look for "
      <b>{@place.from.label}</b>
      ". The hand on its "
      <b>{@place.finger.label}</b>
      " is wearing it."
    </p>
  </div>
  <div class="rebus" aria-hidden="true">
    <Portrait pose={@place.from}/>
    <span data-finger={@place.finger.name}>
      <span class="bead">{@place.finger.number()}</span>
      <Icon name={icons.move_right}/>
    </span>
    <Portrait pose={@place.to(play.maze)} wearing={request.treasure}/>
  </div>
  <p class="distance">
    <mark>"{request.route.size.with_noun("dive", "dives")} away"</mark>
    if not @passed_over.is_empty() {
      <small>" No way to the {@passed_over.map(it => it.name).join(" or ")} here."</small>
    }
  </p>
}

view NothingInReach() {
  live depth = play.game.way_back(play.maze)
  live pose = play.maze.pose_after(play.game.trail[..@depth])

  <div>
    <h2>"Nothing left down here"</h2>
    <p>"You came by a one-way passage. The rest lies behind it."</p>
    <button class="primary" on.click={play.zoom_out_to(@depth)}>
      "Zoom out {(play.depth - @depth).with_noun("hand", "hands")} to {@pose.label}"
    </button>
  </div>
}

view Won() {
  <div>
    <h2>"You found all three!"</h2>
    <p>{verdict(scores.score(play.game, @par))}</p>
    <div class="row">
      <button class="primary" on.click={play.hunt_again()}>"Hide them again"</button>
      if play.next_maze is not none {
        <button on.click={play.go_to_next_maze()}>"Next maze"</button>
      }
    </div>
  </div>
}

fn verdict(score: Int) -> Text {
  words = scores.in_words(score)
  if score < 0 { return "{words}. That's sleight of hand." }
  if score == 0 {
    return "Right {words}. You know it like the back of your hand."
  }

  "{words}. Your notebook will come in handy next time."
}

expect verdict(-2) == "2 under par. That's sleight of hand."

view Shelf() {
  <div class="shelf">
    for treasure in Treasure.all {
      if play.game.found.has(treasure) {
        <Found treasure={treasure}/>
      } else {
        <Missing treasure={treasure}/>
      }
    }
  </div>
}

view Found(treasure: Treasure) {
  live label = "The {treasure.name} is found"

  <span class="found" role="img" tabindex="0" aria-label={@label} data-tip={@label}>
    <trinkets.Loose treasure={treasure}/>
  </span>
}

view Missing(treasure: Treasure) {
  live label = "Hunt the {treasure.name}"

  <button
    class="plain"
    aria-label={@label}
    aria-pressed={play.game.pick == treasure}
    data-tip={@label}
    on.click={play.toggle_pick(treasure)}
  >
    <trinkets.Loose treasure={treasure}/>
  </button>
}
