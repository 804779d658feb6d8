// A plain version of the hunt, written from README.md, for the page to agree with. Of the game's
// code it uses only the mazes' tables and first hunts, which other tests hold still.
import json
import random { Rng }
import test_tabs { BrowserTab, css }
import ./atlas { Atlas }
import ./first_hunts { first_hunt, maze_1_hiding }
import ./game { Game }
import ./helpers {
  go_to_maze, maze_rows, open_game, picks, saved_game, start_over, take_fingers, whereabouts,
}
import ./maze { Finger, Maze, MazeNumber, Passage, Pose }
import ./mazes { original }
import ./progress { Progress }
import ./treasures { Hiding, Treasure }

data Model {
  maze: Maze = original,
  hiding: Hiding,
  trail: List<Passage> = [],
  noted: Set<Passage> = Set(),
  found: Set<Treasure> = Set(),
  dives: Int = 0,
  pick: Treasure? = none,
  // Each won hunt's hiding places and dives.
  wins: List<(Hiding, Int)> = [],
}

fn first_look_at(number: MazeNumber) -> Model {
  maze = mazes.numbered(number)
  Model { maze, hiding: first_hunt(maze) }
}

// Searches breadth first for the fewest fingers that end by going through `goal`.
fn Model.search(self, start: Pose, goal: Passage) -> List<Finger>? {
  var waiting = Deque<(Pose, List<Finger>)>(), seen = Set<Pose>()
  waiting.push_back((start, []))
  loop {
    (pose, fingers) = try waiting.pop_front()
    if pose == goal.from { return fingers + [goal.finger] }
    if seen.has(pose) { continue }
    seen.add(pose)
    for finger in Finger.all {
      waiting.push_back((@maze.next(pose, finger), fingers + [finger]))
    }
  }
}

fn Model.pose(self) -> Pose {
  @trail.last().map(it => @maze.next(it.from, it.finger)) else :high_five
}

fn Model.places(self) -> List<(Treasure, Passage)> {
  [(:thimble, @hiding.thimble), (:puppet, @hiding.puppet), (:ring, @hiding.ring)]
}

// The missing treasures, with her pick first.
fn Model.wanted(self) -> List<(Treasure, Passage)> {
  @places().filter(it => not @found.has(it.0)).sorted_by(it => @pick != it.0)
}

fn Model.request(self) -> (Treasure, List<Finger>)? {
  for (treasure, place) in @wanted() {
    if @search(@pose(), place) is some(way) { return (treasure, way) }
  }

  none
}

// The treasures that are wanted sooner than this one, in the shelf's order.
fn Model.wanted_before(self, requested: Treasure) -> List<Treasure> {
  order = @wanted().map(it => it.0)
  sooner = order[..(order.find(requested) else panic("it has been found"))]
  Treasure.all.filter(it => sooner.has(it))
}

fn Model.press_on_shelf(edit self, treasure: Treasure) {
  if @pick == treasure { @pick = none } else if not @found.has(treasure) { @pick = treasure }
}

fn Model.dive(edit self, finger: Finger) {
  passage = Passage { from: @pose(), finger }
  was_hunting = @found.size < 3
  if was_hunting { @dives += 1 }
  @trail.push(passage)
  @noted.add(passage)
  for (treasure, place) in @places() {
    if place == passage { @found.add(treasure) }
  }

  if @pick is some(picked) and @found.has(picked) { @pick = none }
  if was_hunting and @found.size == 3 { @wins.push((@hiding, @dives)) }
}

fn Model.back_to_a_request(edit self) {
  while @request() is none {
    _ = @trail.pop() else panic("nothing is requested at the top")
  }
}

// Every finger that begins a shortest way to the requested treasure.
fn Model.best_fingers(self) -> List<Finger> {
  (treasure, way) = @request() else panic("nothing is requested")
  if way.size == 1 { return way }

  place = @places()[Int(treasure)].1
  Finger.all.filter(finger => @search(@maze.next(@pose(), finger), place)?.size == way.size - 1)
}

// Players follow the card by every shortest way at once, and par is when the last of them wins.
fn plain_par(maze: Maze, hiding: Hiding) -> Int {
  var hunting: List<Model> = [Model { maze, hiding }], dives = 0
  while not hunting.is_empty() {
    // Those who have come through the same poses with the same finds go on as one.
    var onward = Map<(List<Pose>, List<Bool>), Model>()
    for edit player in hunting {
      player.back_to_a_request()
      for finger in player.best_fingers() {
        var next = copy player
        next.dive(finger)
        history = (
          next.trail.map(it => maze.next(it.from, it.finger)),
          Treasure.all.map(it => next.found.has(it)),
        )
        if next.found.size < 3 { onward[history] = next }
      }
    }

    hunting = onward.values()
    dives += 1
  }

  dives
}

test "par is the most that following the card takes, wherever the treasures are" (
  number: MazeNumber,
  hiding: Hiding,
) {
  maze = mazes.numbered(each(1, number))
  expect game.par(maze, hiding) == plain_par(maze, hiding)
}

test "in every maze, each way of following the card wins the first hunt within its par" {
  set_time_limit(120s)
  for number in 1..=999 {
    maze = mazes.numbered(number)
    hiding = first_hunt(maze)
    expect game.par(maze, hiding) == plain_par(maze, hiding)
  }
}

test "following the card never ends over par, whichever shortest ways are taken" (
  number: MazeNumber,
  hiding: Hiding,
  seed: Int,
) {
  var rng = random.new(seed), model = Model { maze: mazes.numbered(each(1, number)), hiding }
  while model.found.size < 3 {
    model.back_to_a_request()
    fingers = model.best_fingers()
    model.dive(fingers[rng.below(fingers.size)])
  }

  expect model.dives <= game.par(model.maze, hiding)
}

type Play = dive(Finger) | zoom_out | pick(Treasure) | follow_request

test "whatever she picks, the rules agree with the plain hunt, in any maze" (
  number: MazeNumber,
  hiding: Hiding,
  plays: List<Play>,
) {
  maze = mazes.numbered(number)
  var model = Model { maze, hiding }, played = Game(hiding)
  for play in plays {
    var fingers = List<Finger>()
    match play {
      :dive(finger) => fingers = [finger]
      :follow_request => fingers = model.request()?.1 else []
      :zoom_out => {
        _ = model.trail.pop()
        played.zoom_out()
      }
      :pick(treasure) => {
        model.press_on_shelf(treasure)
        played.toggle_pick(treasure)
      }
    }

    for finger in fingers {
      model.dive(finger)
      played.dive(maze, finger)
    }

    expect played.pick == model.pick and played.dives == model.dives
    expect played.request(maze).map(it => (it.treasure, it.route.size))
      == model.request().map(it => (it.0, it.1.size))
    if model.request() is some((treasure, _)) {
      expect played.passed_over(treasure) == model.wanted_before(treasure)
    }
  }
}

type Step = dive | dive_by_key | zoom_out | backspace | to_the_top | obey_card | reload | pick

fn take_step(tab: BrowserTab, edit model: Model, step: Step, edit rng: Rng) {
  (finger, shelf_place) = (Finger.all[rng.below(5)], rng.below(3))
  match step {
    :dive => take_fingers(tab, [finger])
    :dive_by_key => tab.press("{Int(finger) + 1}")
    :zoom_out => if not model.trail.is_empty() { tab.click("Zoom out") }
    :backspace => tab.press("backspace")
    :to_the_top => tab.press("0")
    :obey_card => obey_card(tab, edit model)
    :reload => tab.reload()
    :pick => tab.click(css(".shelf > :nth-child({shelf_place + 1})"))
  }

  match step {
    :dive | :dive_by_key => model.dive(finger)
    :zoom_out | :backspace => _ = model.trail.pop()
    :to_the_top => model.trail.clear()
    :pick => model.press_on_shelf(Treasure.all[shelf_place])
    :obey_card | :reload => {}
  }
}

fn obey_card(tab: BrowserTab, edit model: Model) {
  if model.request() is some((_, way)) {
    take_fingers(tab, way)
    for finger in way { model.dive(finger) }
    return
  }

  tab.click(css(".errand .primary"))
  if model.found.size < 3 {
    model.back_to_a_request()
  } else {
    model = Model {
      maze: model.maze,
      hiding: saved_game(tab).hiding,
      noted: model.noted,
      wins: model.wins,
    }
  }
}

fn expect_agreement(tab: BrowserTab, model: Model) {
  expect saved_game(tab).trail == model.trail.map(it => it.finger)
  expect_controls(tab, model)
  expect_card(tab, model)
  expect_map(tab, model)
  expect_one_way_marks(tab, model)
}

fn expect_controls(tab: BrowserTab, model: Model) {
  (pose, depth) = (model.pose(), model.trail.size)
  expect whereabouts(tab) == "{pose.label} {pose.region.label} · depth {depth}"
  expect tab.texts(css(".fingers .name"))
    == Finger.all.map(it => Text(model.maze.next(pose, it).label))
  for at in max(depth - 5, 0)..depth {
    passed = model.trail[at].from
    portrait = css(".trail [aria-label='{passed.label}, at depth {at}'] use")
    expect tab.attribute(portrait, "href") == "#pose-{passed.name}"
  }
}

fn expect_card(tab: BrowserTab, model: Model) {
  expect tab.texts(css(".score")) == [
    "{model.dives.with_noun("dive", "dives")} taken · par {plain_par(model.maze, model.hiding)}",
  ]

  expect picks(tab) == Treasure.all.filter(it => model.pick == it).map(it => Text(it.name))
  expect tab.count(css(".shelf button")) == 3 - model.found.size

  (treasure, way) = model.request() else {
    title = if model.found.size < 3 { "Nothing left down here" } else { "You found all three!" }
    expect tab.texts(css(".errand h2")) == [title] and tab.count(css(".cross")) == 0
    return
  }

  place = model.places()[Int(treasure)].1
  expect tab.texts(css(".errand h2, .clue, mark")) == [
    "Find the {treasure.name}",
    "Look for {place.from.label}. The hand on its {place.finger.label} is wearing it.",
    "{way.size.with_noun("dive", "dives")} away",
  ]
  out_of_reach = model.wanted_before(treasure).map(it => it.name).join(" or ")
  expect tab.texts(css(".distance small")).join("")
    == if out_of_reach.is_empty() { "" } else { "No way to the {out_of_reach} here." }
  expect tab.count(css(".rebus [href='#trinket-{treasure.name}']")) == 1
  expect tab.texts(css(".spot:has(.cross) .name")) == [place.from.label]
}

fn expect_map(tab: BrowserTab, model: Model) {
  var met = Set.of([Pose.high_five])
  for noted in model.noted { met.add(model.maze.next(noted.from, noted.finger)) }
  expect tab.texts(css(".tally")) == ["{met.size} of 18 poses · {model.noted.size} of 90 passages"]

  on_trail = Set.of(model.trail.map(it => (it.from, model.maze.next(it.from, it.finger))))
  expect tab.count(css(".highlight")) == on_trail.size
  for (from, to) in on_trail {
    expect tab.count(css("[data-from={from.name}][data-to={to.name}] .highlight")) == 1
  }
}

fn expect_one_way_marks(tab: BrowserTab, model: Model) {
  var lines = List<Text>()
  for noted in model.noted {
    (from, to) = (noted.from, model.maze.next(noted.from, noted.finger))
    if model.search(to, noted) is not none { continue }

    expect tab.count(css(".one-way[data-from={from.name}][data-to={to.name}]")) == 1
    lines.push("{from.label} to {to.label}, by the {noted.finger.label}, one way")
  }

  expect tab.count(css(".map .one-way")) == lines.size
  expect tab.texts(css(".notebook li")).filter(it => it.contains("one way")).sorted()
    == lines.sorted()
  expect tab.texts(css(".legend span")).has("One way") == not lines.is_empty()
}

test "a full map marks just the passages after which no dives lead back" with test_tabs {
  set_time_limit(120s)
  var model = first_look_at(each(1, 2, 235, 999)), saved = Game(model.hiding)
  for from in Pose.all {
    for finger in Finger.all {
      way = model.search(:high_five, Passage { from, finger }) else panic("it can't be reached")
      for taken in way { saved.dive(model.maze, taken) }
      saved.zoom_out_to(0)
      model.noted.add(Passage { from, finger })
    }
  }

  var played = Atlas(Game(maze_1_hiding))
  played.keep(model.maze, Progress { game: saved })
  played.open(model.maze.number)
  tab = open_game(save: json.encode(played))
  expect tab.count(css(".spot.met")) == 18 and tab.count(css(".map .drawn-bead")) == 90
  expect_map(tab, model)
  expect_one_way_marks(tab, model)
}

test "two tabs that take turns both agree with the plain hunt" with test_tabs {
  set_time_limit(120s)
  seed = each(0..3)
  var rng = random.new(seed), model = Model { hiding: treasures.hide(seed) }, has_won = false
  tabs = [open_game(save: json.encode(Game(model.hiding))), open_game()]

  // The card is obeyed often enough to win a hunt and start another.
  var steps = Step.all.flat_map(step => List.filled(3, step)) + List.filled(5, Step.obey_card)
  rng.shuffle(edit steps)
  for step in steps {
    take_step(tabs[rng.below(2)], edit model, step, edit rng)
    for tab in tabs { expect_agreement(tab, model) }
    if model.found.size == 3 { has_won = true }
  }

  expect has_won
}

test "a hunt that starts seventy hands deep agrees with the plain one" with test_tabs {
  set_time_limit(120s)
  var saved = Game(maze_1_hiding), model = Model { hiding: maze_1_hiding }
  for _ in 0..70 {
    saved.dive(original, :middle)
    model.dive(:middle)
  }

  tab = open_game(save: json.encode(saved))
  while model.found.size < 3 {
    obey_card(tab, edit model)
    expect_agreement(tab, model)
  }
}

fn Model.row(self) -> Text {
  row = "Maze {@maze.number} · {@noted.size} of 90 passages"
  best = @wins.map(((hiding, dives)) => dives - plain_par(@maze, hiding)).min() else return row
  hunts = if @wins.size == 1 { "1 hunt" } else { "{@wins.size} hunts" }
  score = if best < 0 { "{-best} under" } else if best > 0 { "{best} over" } else { "on" }
  "{row} · {hunts} won · best {score} par"
}

// The camera is at rest on the current hand, whose fingers grow this maze's poses.
fn expect_stage(tab: BrowserTab, model: Model) {
  expect tab.count(css(".signpost")) == 5
  for finger in Finger.all {
    hand = ".hand[data-finger={finger.name}][data-depth='{model.trail.size + 1}']"
    expect tab.attribute(css("{hand}:not(:has(~ .mist)) > use[href^='#pose-']"), "href")
      == "#pose-{model.maze.next(model.pose(), finger).name}"
  }
}

test "two tabs that move between three mazes agree with three plain hunts" with test_tabs {
  set_time_limit(240s)
  var rng = random.new(each(0..2))
  var models = [first_look_at(1), first_look_at(42), first_look_at(999)]
  tabs = [open_game(), open_game()]
  for visit, at in [1, 2, 0, 2, 1, 0, 1, 2] {
    go_to_maze(tabs[rng.below(2)], models[at].maze.number)
    for tab in tabs {
      expect_stage(tab, models[at])
      expect_agreement(tab, models[at])
    }

    if visit == 5 {
      start_over(tabs[0])
      models[at] = first_look_at(models[at].maze.number)
    }

    for step in [Step.obey_card, Step.all[rng.below(Step.all.size)], :obey_card, :pick] {
      take_step(tabs[rng.below(2)], edit models[at], step, edit rng)
    }

    expect_agreement(tabs[0], models[at])
    expect maze_rows(tabs[1]) == models.filter(it => it.noted.size > 0).map(it => it.row())
  }

  expect models.any(it => not it.wins.is_empty())
}
