# Hands All the Way

Every fingertip of this hand grows a smaller hand, and so on forever. Zooming in is travel through
a maze of 18 poses, some of whose passages go only one way. Three rare hands wear a thimble, a
puppet and a ring, and a notebook sketches the maze as you hunt for them. There are 999 mazes.

It's a page of HTML and SVG, written in Stet. Stet's pages are experimental, and this one has only
been tried in Chromium.

    stet run --watch                  # serves the page, and prints its address
    stet prove --thorough             # proves the claims
    stet test --thorough --scripts    # runs the tests, some of which need Chromium and Python

## What the owner has decided

- **Par counts the unluckiest of the shortest ways,** so following the card always makes par if
  she picks nothing. Par goes by the usual order, thimble, puppet and ring, whatever she picks.
- **It's enough that tabs take turns.** The browser has no lock on its storage, so if two tabs move
  within a few hundredths of a second, one move may be lost. Nobody plays that fast.
- **The player must be told when her save can't be read.**
- **Earlier versions needn't read a newer save.** The warning under Limits is enough.

## How to play

- **Dive** by clicking a little hand, or by scrolling or pinching toward it. The five buttons and
  the keys 1 to 5 do the same.
- **Zoom out** by scrolling or pinching back, with the button or Backspace, or by picking a hand on
  the trail. The key 0 goes all the way.
- **Hunt** for the treasure on the card, which says how many dives away it is. The map has a red
  cross on the pose to look for, and the hand that wears it glints.
- **Pick a treasure** on the card's shelf to hunt it next. Picking another replaces it, and picking
  it again clears it. A pick lasts until you find that treasure, and a found one can't be picked.
  It costs no dive, plays no note, and changes no trail, notebook, find, par or record.
- **Watch for a heavy arrow** on the map. It's a passage that you've taken, after which no dives lead
  back to the pose that you left. The legend and a screen reader call it one way.
- **Find all three,** and you can hide them again. The maze stays the same and you keep your
  notebook, so try for par: the dives that it takes to follow each request by a shortest way, with
  nothing picked. Where shortest ways tie, par allows for the unluckiest.
- **Change mazes** at any time, with the button by the notebook's heading: type a number from 1 to
  999, or pick a maze that you've begun. After a win, "Next maze" opens the lowest-numbered one
  whose notebook is empty.

Each finger plays a note, unless you turn the sound off. The game is saved in the browser, where it
outlasts a crash, and its tabs share one game. If your latest save can't be read, a notice says
whether a new game has started or an older one has been opened, and stays until you dismiss it.

## The mazes

A number gives everyone the same passages and the same first hunt, in later versions too. Maze 1 is
the original, and any earlier version's save opens there. In every maze:

- The poses keep their regions, and High Five is the first hand. Dives lead from it to every pose,
  and from each pose to the rest of its region, but never to an earlier region.
- Two to five passages are one way. No other maze has just the same poses leading to each other.
- Each region hides one treasure, never on High Five's fingers. The first hunt's par is at least 10.
- Poses stay put on the map, no arrow runs over one, and no finger's number hides another. Neither
  the trail nor an arrow covers a pose's name.

Each maze has its own trail, notebook, hunt, pick and record, and nothing done in one changes
another. Tabs share each pick. A new hunt has none, and nor has an earlier version's save.

Changing mazes costs no dive, plays no note, and drops an unfinished pinch or scroll. Tabs share the
choice. The record counts each win at the dive that finds the third treasure, and keeps the lowest
of dives minus that hunt's par. An earlier version's hunt that's already won is one win. Start over
erases one maze with its record, and returns to its first hunt. A save that names a maze out of
range can't be read.

## Where the brief was silent

- "Can be reached" means by zooming in alone. If you pass the point of no return for a treasure, the
  card asks for another, or else says how far to zoom out.
- That goes for a pick too, since the brief only allows a request that can be reached. The card says
  that there's no way to it here, and asks for the others in the usual order. The pick stays marked,
  and is asked for again once you zoom out far enough.
- A treasure belongs to one finger of one pose, so it turns up wherever that passage does. Diving
  into its hand finds it, even if it wasn't the one requested.
- Curled fingers grow hands too, which hang over the palm.
- Each number sits on a visible part of its own finger, clear of the other numbers and of any
  treasure. Where the puppet fills a finger, its number sits beside it. A click on a number takes
  that finger.
- There's a first hand, and nothing above it. Zooming out costs no dives, and refunds none.
- A move that's made by a button or a key during a pinch or a scroll stands when that's let go.
  After a pick too, letting go makes no move.
- Just after a step out, zooming in goes back to the hand that was left. Once the camera is halfway
  out, it goes to the hand under the pointer.
- A step out plays its finger's note an octave lower, and a jump back plays one note. A browser
  allows no sound before the first click or key, so scrolling is silent until then.
- A tab that read its save before it was damaged gives no notice, since nothing is lost: it plays
  on, and its next move saves the game again.
- An earlier version's save that's blank, as Start over leaves it, is called a new game.
- The browser has room to save about half a million hands of trail, which the mazes share, and a
  dive then takes most of a second. Full notebooks for all 999 mazes take two thirds of that room,
  and make a move take about a quarter of a second.
- As in Maze 1, each pose repeats itself on one finger, and each region leads on to the next. Only
  Maze 1's first hunt is sure to tour the regions in their order.
- If another tab changes mazes while Start over is asking, a yes erases the maze that it named. A
  move in a tab that hasn't yet heard of the change is made in the maze that the tab showed.
- A pick alone doesn't begin a maze, so it adds no row to the list, and "Next maze" may open it.

## Double clicks and screens

- Two clicks or taps within half a second and 24 pixels are a double click. On the stage that's one
  dive, with or without reduced motion. When the first closes a dialog, the second does nothing.
  Nor does a third in the same half second.
- Otherwise the five buttons dive at every press, however fast, and the keys always do.
- On every screen from 320 by 568, or 568 by 320, up, no control covers a finger's number or a
  little hand's palm while the camera is at rest, and the numbers are at least 12 pixels across.
  Only the latest find's toast shows, and a click goes through a tooltip.
- Held sideways, or in a short window, the trail and the buttons are in columns beside the hand.
  They show with the card's request and distance, with no scrolling. A swipe on the card brings up
  the notebook, which is below the hand on a screen under 656 pixels wide.

## Limits

- **Don't serve an earlier version again.** One from before the mazes can't read this one's save,
  so its first move replaces that with its own game. Every maze is then lost, and this version opens
  with no notice. One from before picking drops every pick. A tab that was merely left running one
  does no harm: it says that it can't save.
- Damage to any part of a save loses every maze. If that save fills over half the browser's room,
  it isn't set aside, and later moves can't be saved.
- The hand's numbers may be under 12 pixels on a phone held sideways, when it's at least 800 wide
  and the browser's bars leave less than 320 of its height. A narrower one keeps their size, and
  has to be scrolled. They may also be under 12 below a lost save's notice, in a short window.
- High-contrast themes lose the legend's colors, and a dark one dims the map's arrows.
- Toasts and notices stay put as the page scrolls, so on a phone she can scroll the hand under one.

## The rules, and what's proved

These are proved of the game's rules, for every maze. That the page follows them, in what it draws,
what its controls do and what it saves, is mostly only tested, as the next section says.

1. **In a given maze, the same finger of the same pose always leads to the same next pose,** at any
   depth.
2. **Zooming out retraces the exact list of fingers taken, however deep the dive.** Each dive adds
   its finger to the end of the trail, and each step back takes off just the last one. Zooming out
   loses nothing that was found or noted.
3. **A treasure is requested only if it can be reached from the current hand,** and its distance is
   that of a shortest way. The request is for the first missing treasure that can be reached: her
   pick, and then the usual order. At the first hand there's always one, until the hunt is won.
4. **The card's way out works.** When nothing is requested and the hunt isn't won, it goes back at
   least one hand, to the nearest one on the trail that has a request.
5. **A dive notes the passage that it took, and no other,** and finds a treasure just when that
   hand wears one that's missing. No passage or find is ever listed twice.
6. **Each dive counts once,** up to and including the one that finds the third treasure. Zooming
   out never changes the count.
7. **A new hunt keeps the notebook,** and starts at the first hand with no finds, dives or pick,
   and the treasures in their new places. It only replaces a hunt that's been won.
8. **Every hunt can be won,** from wherever the player has got to, by zooming out and diving.
9. **Each maze keeps its own progress.** Updating or erasing one maze's progress changes no
   other's, and a maze opens with just what was kept for it. That a move updates the maze that she's
   in is only tested.
10. **A win is recorded once,** at the dive that finds the third treasure, and no other dive changes
    the record. Her best becomes the lower of that hunt's score and her best so far. Working out the
    score is only tested. So is that zooming out, picking and a new hunt leave the record alone.
11. **Picking costs no dive, and changes no trail, notebook, find or hiding place.** It picks a
    missing treasure, clears the one that's already picked, and does nothing for a found one.
12. **A pick lasts through dives and zooming out,** and ends at the dive that finds it. Par is
    worked out with nothing picked.

Rules 3, 4 and 8 rely on a check that's run on each maze as it's made, described below. It's proved
that the page never has a maze that fails it.

### Where the proofs stop

No proof says what the page draws, which move a control asks for, or that it asks for only one.
A little of the code between the rules and the screen is proved, and the rest is tested.

| | Proved | Only tested |
|-|-|-|
| The mazes | A maze is made from its number alone | For all 999: that making one ends; that its passages and first hunt haven't changed, on which saves and scores depend; its two to five one-way passages; that no two are alike; its hiding places; its map's layout |
| Changing mazes | Opening a maze by its number saves no move, and plays no finger's note. The list has just the mazes with a noted passage and the current one, in order, each with its own count and record. The next maze is the lowest with an empty notebook, if there is one | That the maze she asked for is the one that opens; that "Next maze" makes no move; the rows' words; the camera's cut; dropping a pinch or a scroll |
| Dives and jumps | The page gives the rules the finger or the depth that was asked for | Which finger a click, a pinch or a scroll asks for |
| Picking | The page gives the rules the treasure that was asked for, and makes no dive or step out. It plays no finger's note or fanfare | Which treasure a button picks; the shelf's mark |
| Zoom out | It goes by the rules' step back, and never jumps to a depth | That each control goes back by just one hand: the button and Backspace 70,000 hands deep, the wheel and a pinch 1,000 deep |
| Start over | It never runs before a yes in a dialog | That a yes erases just the maze that was named, and that no other control loses a notebook |
| The stage | Working out a hand's pose follows the maze | Which hands are drawn, where, and what they wear; the camera's flight, and its view 100,000 hands deep |
| The map | Its list of arrows has every noted passage and no other, each to the right pose. Each pose that a noted passage leads to counts as met. An arrow counts as one way just when no dives lead back | Drawing the arrows, their one-way marks and the legend; that no other pose but the first counts as met; the trail and the cross; that names stay clear |
| The card | The request, its distance and the way out, as above. Working out par always ends | Its words and pictures; choosing new hiding places; the figure for par, and that following the card makes it |

The proofs about what the page does assume that it runs as Stet's experimental model of pages says.
The page as a whole isn't proved never to stop with an error, though working out the request and the
way out is.

Saving, the notice of a lost save, sharing a game between tabs, double clicks, the sound and the
layout are only tested too. play.tests opens the page with each pairing of a missing, good or
unreadable save and an earlier version's. model.tests plays hunts with picks in two tabs and three
mazes, and compares what they show with a plain version of the game. double_clicks.tests closes each
dialog in each way, and clicks again. layout.tests lays the controls over every pose's numbers and
palms, on both sides of each size at which the layout changes. Its phones are emulated.

The scripts in test/ drive Chromium:

- crash.py kills the browser, and checks that the game comes back with no notice of a lost save.
  That relies on Stet recovering the save before it answers a read of files, which it doesn't promise.
- contrast.py measures the contrast of the text and the buttons.
- finger_numbers.py checks what's painted under each number, in every pose with every treasure.
  That's in Maze 1, and numbering.tests covers the little hands that other mazes grow.
- full_atlas.py plays on from a save that has every passage of every maze.
- map_names.py checks that nothing is painted over a name on four full maps, in this browser's font.
  sketch.tests checks all 999 against a box that has room for a wider one.
- sound.py records what the page sends to the speakers. With the sound off that's nothing, and with
  it on, each dive and each step out is its finger's note, and changing mazes and picking are
  silent. The recording stands in for a real device.

**Checked at run time:** a save that can't be read, names a maze out of range, lists a passage or a
find twice, puts two treasures on one hand, or picks a found one is set aside, if there's room. A
new game then starts, or else the one that an earlier version of the page left.

Each maze is checked as it's made: its distances are right, none of its passages leads to an earlier
region, and dives lead from High Five to every pose, and from each to the rest of its region.
Passages are drawn again until they pass. So are a new maze's first hiding places, until par is at
least 10.

## The code

| In site/src | |
|-|-|
| The rules | maze, mazes, routes, treasures, game, progress, atlas |
| Shapes, layout and motion, as plain functions | geometry, anatomy, numbering, camera, grip, scene, sketch |
| State and input | play, steering, double_clicks, keys, sound |
| Views | app, stage, controls, quest, notebook, chooser, help, artwork, trinkets |

The zoom is endless because nothing stores a magnification. The game holds a list of fingers, the
camera holds a place along that list, and each frame is drawn from three hands above it.

No maze is stored. mazes.stet seeds a generator with the number, seats the poses on the map's
honeycomb, and joins only neighbors, which keeps the map clear. Tests hold a digest of all the
passages and first hunts, so if one of those fails, mend the code and leave the digest.

The page uses Stet's look, icons, dialog, toasts, tooltips, shortcuts and extra/gestures. It leaves
extra/zoomable, which is for a picture that has edges and a largest scale. It also leaves
extra/tree_view, since the maze has loops, and extra/panes, since the map has one shape and moves
below the stage on a phone. The mazes' rows are buttons of one sentence each, with no columns to
sort, so they leave extra/data_table. Double clicks leave the Taps of extra/gestures, which allows
less than half a second.
