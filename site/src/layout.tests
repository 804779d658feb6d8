// What shows on screens of each shape, and what lies over what.
import test_tabs { BoundingBox, BrowserTab, css, role, wait }
import ./anatomy { digit }
import ./geometry { Point }
import ./helpers {
  Pointer, ask_to_start_over, click_at, keys_to_beat_par, keys_to_par, largest_number_radius,
  let_camera_land, number_spot, open_chooser, open_game, picks, press_keys, save_at, spot_of,
  stage_in_window, standing, take_fingers,
}
import ./maze { Finger, Pose }
import ./numbering
import ./scene
import ./treasures { Treasure }

with test_tabs

const sideways_phones = [(844, 390), (932, 430), (667, 375), (568, 320)]

// These have both sides of each size at which the layout changes.
const widths = [320, 567, 568, 655, 656, 799, 800, 959, 960, 1920]
const heights = [320, 390, 543, 544, 568, 703, 704, 1200]

// Screens from 320 by 568, or 568 by 320, up.
fn screens() -> List<(Int, Int)> {
  widths
    .flat_map(width => heights.map(height => (width, height)))
    .filter(((width, height)) => max(width, height) >= 568)
}

test "on a phone held sideways, a tap on Beckon's 2 dives" {
  set_time_limit(120s)
  (width, height) = each(sideways_phones)
  tab = open_game(screen: (width, height), pointer: :finger)
  press_keys(tab, "52511")
  let_camera_land()
  expect tab.texts(css(".signpost text")) == ["1", "2", "3", "4", "5"]
  click_at(tab, number_spot(tab, 2), :finger)
  expect standing(tab) == "Three, depth 6, 6 dives taken"
}

test "beside a long trail, Beckon's 2 and its little hand both dive, and the trail still works" {
  set_time_limit(120s)
  (width, height) = each(sideways_phones[..] + [(960, 470)])
  pointer: Pointer = if width == 960 { :mouse } else { :finger }
  tab = open_game(screen: (width, height), pointer: pointer)
  press_keys(tab, "333333352511")
  let_camera_land()
  click_at(tab, number_spot(tab, 2), pointer)
  expect standing(tab) == "Three, depth 13, 13 dives taken"

  wait(1s)
  click_at(tab, spot_of(tab, "Zoom out"), pointer)
  let_camera_land()
  palm = scene.at_rest(:beckon).nest(digit(:beckon, :index).socket).apply(Point(0.0, -75.0))
  click_at(tab, stage_in_window(tab).apply(palm), pointer)
  expect standing(tab) == "Three, depth 13, 14 dives taken"

  click_at(tab, spot_of(tab, "High Five, at depth 0"), pointer)
  expect standing(tab) == "High Five, depth 0, 14 dives taken"
}

test "turning the phone keeps her place and her pick, and the hand still takes a tap" {
  set_time_limit(120s)
  tab = open_game(screen: (390, 844), pointer: :finger)
  tab.tap("Hunt the ring")
  take_fingers(tab, [:little, :index])
  tab.resize(844, 390)
  expect standing(tab) == "Okay, depth 2, 2 dives taken"
  expect tab.texts(css(".errand h2, mark")) == ["Find the ring", "4 dives away"]

  let_camera_land()
  click_at(tab, number_spot(tab, 5), :finger)
  tab.resize(390, 844)
  let_camera_land()
  click_at(tab, number_spot(tab, 2), :finger)
  expect standing(tab) == "Four, depth 4, 4 dives taken"
  expect tab.texts(css("mark")) == ["2 dives away"] and picks(tab) == ["ring"]
}

// Something that she aims at, in the stage's units.
data Target { name: Text, box: BoundingBox }

const palm_corners = [
  Point(-58.0, -148.0), Point(58.0, -148.0), Point(-58.0, 0.0), Point(58.0, 0.0),
]

fn box_around(points: [Point]) -> BoundingBox {
  (xs, ys) = (points.map(it => it.x).sorted(), points.map(it => it.y).sorted())
  BoundingBox {
    x: xs[0],
    y: ys[0],
    width: xs[xs.size - 1] - xs[0],
    height: ys[ys.size - 1] - ys[0],
  }
}

// Every number and palm of every pose. No maze moves one, since all hands have the same palm.
fn every_target() -> List<Target> {
  var targets = List<Target>()
  for pose in Pose.all {
    place = scene.at_rest(pose)
    for finger in Finger.all {
      name = "{pose.label}'s {finger.number()}"
      palm = palm_corners.map(it => place.nest(digit(pose, finger).socket).apply(it))
      targets.push(Target { name: "the palm on {name}", box: box_around(palm) })
      for worn in [none] + Treasure.all.map(it => some(it)) {
        middle = place.apply(numbering.spot(pose, finger, worn))
        reach = Point(largest_number_radius, largest_number_radius)
        targets.push(Target { name, box: box_around([middle - reach, middle + reach]) })
      }
    }
  }

  targets
}

const controls =
  css("button, .trail, .trail li, .fingers, .world > header, .quest, .notebook, .toast, #notices p")

fn first_covered(tab: BrowserTab, targets: [Target]) -> Text? {
  to_stage = stage_in_window(tab).inverse()
  for control in tab.bounding_boxes(controls) {
    (corner, size) = (Point(control.x, control.y), Point(control.width, control.height))
    box = box_around([to_stage.apply(corner), to_stage.apply(corner + size)])
    if targets.first_where(it => it.box.overlaps(box)) is some(target) { return target.name }
  }

  none
}

test "on any screen, no control or notice covers a number or a palm of any pose" {
  set_time_limit(240s)
  has_notices = each(false, true)
  save = if has_notices { "damaged" } else { save_at(List.filled(10_000, Finger.middle)) }
  tab = open_game(pointer: each(Pointer.all), save: save)
  if has_notices {
    tab.set_storage_full(true)
    press_keys(tab, keys_to_par)
    expect tab.is_visible("You found the ring!") and tab.is_visible(css("[data-kind=warning]"))
    expect tab.is_visible(css("#notices p"))
  }

  targets = every_target()
  var covered = List<Text>()
  for (width, height) in screens() {
    tab.resize(width, height)
    if first_covered(tab, targets) is some(name) { covered.push("{width} by {height}: {name}") }
  }

  expect covered.join(", ") == ""
}

test "the notice covers none of the game, on a phone or a desktop" {
  tab = open_game(save: "damaged", earlier_save: save_at([:index, :middle]))
  for (width, height) in [(320, 568), (568, 320), (656, 320), (800, 600), (1280, 800)] {
    tab.resize(width, height)
    notice = tab.bounding_box(css(".toast"))
    expect notice.y >= 0.0 and notice.x >= 0.0 and notice.x + notice.width <= F64(width)
    for part in tab.bounding_boxes(css(".world button, .stage, .quest, .notebook")) {
      expect not part.overlaps(notice)
    }
  }
}

test "on any screen, the hand's numbers are at least 12 pixels across" {
  set_time_limit(240s)
  tab = open_game(pointer: each(Pointer.all), save: save_at(List.filled(1000, Finger.middle)))
  too_small = screens().filter(((width, height)) => {
    tab.resize(width, height)
    tab.bounding_boxes(css(".signpost circle")).any(bead => bead.width < 12.0)
  })

  expect too_small == []
}

test "at 320 pixels wide, each number is at least 12 across, even below a notice" {
  set_time_limit(120s)
  tab = open_game(save: each(none, some("damaged")))
  for height in [400, 480, 568, 800] {
    tab.resize(320, height)
    beads = tab.bounding_boxes(css(".signpost .drawn-bead circle"))
    expect beads.size == 5 and beads.all(bead => min(bead.width, bead.height) >= 12.0)

    (world, buttons) = (tab.bounding_box(css(".world")), tab.bounding_box(css(".fingers")))
    expect buttons.y + buttons.height <= world.y + world.height
  }
}

test "a tooltip over the stage lets a click through" {
  set_time_limit(120s)
  tab = open_game(screen: (390, 844))
  press_keys(tab, "52511")
  let_camera_land()
  tab.hover("Beckon, at depth 5")
  wait(1s)
  tip = tab.bounding_box(role(:tooltip))
  click_at(tab, Point(tip.x + tip.width / 2.0, tip.y + tip.height - 3.0), :mouse)
  expect standing(tab) == "Three, depth 6, 6 dives taken"
}

test "on a phone, the hand, the buttons and the request fit on one screen" {
  tab = open_game(screen: (360, 740))
  press_keys(tab, "33333333")
  expect not tab.overflows_horizontally(css("html, .trail, .fingers, .quest"))
  card = tab.bounding_box(css(".quest"))
  expect card.y + card.height <= 740.0 and tab.bounding_box(css(".stage")).height > 340.0

  // This brings up the card's longest line.
  press_keys(tab, "525")
  expect not tab.overflows_horizontally(css("html, .quest"))
}

fn is_in_sight(box: BoundingBox, width: Int, height: Int) -> Bool {
  box.x >= 0.0
    and box.x + box.width <= F64(width)
    and box.y >= 0.0
    and box.y + box.height <= F64(height)
}

// Whether the hand, the six buttons, the request and its distance all show, clear of each other and
// of any toast.
fn shows_the_hunt(tab: BrowserTab, width: Int, height: Int) -> Bool {
  parts = tab.bounding_boxes(css(".stage, .tile, .errand h2, .clue, .distance mark"))
  toasts = if tab.count(css(".toast")) > 0 { tab.bounding_boxes(css(".toast")) } else { [] }
  parts.size == 10 and parts.all(part => {
    is_in_sight(part, width, height)
      and parts.count(other => other.overlaps(part)) == 1
      and not toasts.any(toast => toast.overlaps(part))
  })
}

// The swipe begins on the card, or on the notebook once the card has gone by.
fn swipe_up(tab: BrowserTab) {
  start = Point(spot_of(tab, css(".quest")).x, 170.0 - tab.bounding_box(css("html")).y)
  tab.finger_down(css("html"), start.x, start.y)
  tab.finger_move(css("html"), start.x, start.y - 150.0)
  tab.finger_up()
}

test "on a small phone held sideways, she can see what she's hunting, and swipe to the rest" {
  set_time_limit(120s)
  (width, height) = each((667, 375), (740, 360), (568, 320))
  tab = open_game(screen: (width, height), pointer: :finger)
  expect shows_the_hunt(tab, width, height)
  expect tab.texts(css(".errand h2, mark")) == ["Find the thimble", "3 dives away"]
  expect tab.bounding_boxes(css(".signpost circle")).all(bead => bead.width >= 12.0)

  for finger in ["index", "middle", "little"] {
    click_at(tab, spot_of(tab, css(".tile[data-finger={finger}]")), :finger)
  }

  expect tab.name_of(css(".shelf .found")) == "The thimble is found"
  expect tab.texts(css(".errand h2, mark")) == ["Find the puppet", "5 dives away"]
  expect shows_the_hunt(tab, width, height)

  // The legend is at the foot of the map.
  for target in [css(".shelf"), "Maze 1", css(".legend")] {
    for _ in 0..10 {
      if not is_in_sight(tab.bounding_box(target), width, height) { swipe_up(tab) }
    }

    expect is_in_sight(tab.bounding_box(target), width, height)
    expect not tab.bounding_box(target).overlaps(tab.bounding_box(css(".world")))
  }

  expect standing(tab) == "Peace, depth 3, 3 dives taken"
}

test "any screen that's held sideways shows the hunt and the whole trail, with no scrolling" {
  set_time_limit(240s)
  (pointer, has_toasts) = each((Pointer.mouse, false), (Pointer.finger, true))
  tab = open_game(pointer: pointer, save: if has_toasts { "damaged" } else { none })

  // The trail is too long to show in full. With toasts, she has just found the thimble.
  press_keys(tab, if has_toasts { "3333333235" } else { "333333352511" })
  expect tab.count(css(".toast")) == if has_toasts { 2 } else { 0 }
  cramped = screens().filter(((width, height)) => {
    if width <= height { return false }

    tab.resize(width, height)
    not shows_the_hunt(tab, width, height)
      or not tab.bounding_boxes(css(".world button")).all(it => is_in_sight(it, width, height))
      or tab.overflows_horizontally(css("html, .tile, .quest, .notebook"))
  })

  expect cramped == []
}

test "on the smallest phone held sideways, the card's buttons fit on it" {
  set_time_limit(120s)
  (keys, heading) =
    each(("525224", "Nothing left down here"), (keys_to_par, "You found all three!"))
  tab = open_game(screen: (568, 320), pointer: :finger)
  press_keys(tab, keys)
  expect tab.texts(css(".errand h2")) == [heading]
  expect tab.bounding_boxes(css(".errand button")).all(it => is_in_sight(it, 568, 320))
  expect not tab.overflows_horizontally(css("html, .quest, .errand, .errand button"))
}

test "on a tablet, the names fit on their buttons" {
  tab = open_game(screen: (820, 1180))
  expect not tab.overflows_horizontally(css(".tile"))
}

test "nothing spills out of its box, at any width from a small phone's" {
  set_time_limit(120s)

  // Peace's buttons have the longest names, and this trail is too long to show in full.
  tab = open_game(save: save_at(List.filled(7, Finger.middle) + [:index]))
  for width in 320..=1280 by 40 {
    tab.resize(width, 800)
    expect not tab.overflows_horizontally(css("html, .trail, .tile, .quest, .notebook"))
  }
}

test "no words or buttons run into each other, in any dialog or on the card" {
  set_time_limit(120s)
  (openers, within) = each(
    ("", ".quest"),
    ("How to play", "dialog"),
    ("How to play,Start over", "dialog"),
    ("Maze 1", "dialog"),
  )
  tab = open_game(pointer: :finger)
  for opener in openers.split(',') {
    if opener != "" { tab.click(opener) }
  }

  wait(1s)
  crowded = [(320, 568), (390, 844), (568, 320), (667, 375), (1280, 800)].filter(
    ((width, height)) => {
      tab.resize(width, height)
      parts = tab.bounding_boxes(css("{within} :is(h2, p, dt, dd, input, button)"))
      parts.any(part => parts.count(other => other.overlaps(part)) > 1)
    }
  )

  expect crowded == []
}

test "the mazes' dialog fits a small phone" {
  set_time_limit(120s)
  tab = open_game(screen: (320, 568))
  press_keys(tab, keys_to_beat_par)
  open_chooser(tab)
  box = tab.bounding_box(role(:dialog))
  expect box.x >= 0.0 and box.x + box.width <= 320.0
  expect not tab.overflows_horizontally(css(".chooser, .chooser ul, .chooser li button"))
}

test "Start over's question is clear of its warning, and either answer can be pressed" {
  set_time_limit(120s)
  (width, height) = each((320, 568), (390, 844), (568, 320), (1280, 800))
  tab = open_game(screen: (width, height))
  tab.press("2")
  for (answer, outcome) in [
    ("Cancel", "Peace, depth 1, 1 dive taken"),
    ("Erase", "High Five, depth 0, 0 dives taken"),
  ] {
    ask_to_start_over(tab)
    wait(1s)

    // A letter's tail may hang a little below its line.
    question = tab.bounding_box(css(".confirm h2"))
    expect question.y + question.height + 4.0 <= tab.bounding_box(css(".confirm p")).y
    click_at(tab, spot_of(tab, answer), :mouse)
    expect standing(tab) == outcome
  }
}
