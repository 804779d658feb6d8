# Hands All the Way

This is a game of exploring, for one player. Every fingertip of a drawn hand grows a smaller hand,
and so on forever. The finger that you zoom into decides the next hand's pose, so zooming is travel
through a maze of 18 poses, some of whose passages go only one way. Three rare hands wear a thimble,
a puppet and a ring. The aim is to find all three in few dives, while a notebook sketches the maze.
There are 999 mazes, and each is the same for everyone, so friends can compare scores.

It's a page of HTML and SVG, written in Stet. Stet's pages are experimental, and this one has only
been tried in Chromium.

## Play a first hunt

You need Stet, and node 22.15 or later. Run this in the project's folder:

    stet run --watch

1. Open http://127.0.0.1:8080. On a first visit you're at High Five, in Maze 1. The card says "Find
   the thimble" and "3 dives away", and the map has a red cross on Good Luck, the pose to look for.
2. Press 2, or click the little hand on the index finger. You dive to Peace, and the thimble is
   "2 dives away".
3. Press 3. You're at Good Luck, and the hand on its little finger glints.
4. Press 5. The page says "You found the thimble!", and the card says "Find the puppet", "5 dives
   away" and "3 dives taken · par 14".

Carry on in the same way to the puppet and the ring. If a dive takes you farther off, Backspace
zooms out again. The key ? opens the help, which also has Start over.

## What's proved, and what's only tested

    stet prove --thorough             # proves the claims
    stet test --thorough --scripts    # runs the tests, some of which need Chromium and Python

### Proved of the game's rules, in every maze

1. **In a given maze, the same finger of the same pose always leads to the same next pose,** at any
   depth.
2. **Zooming out retraces the exact list of fingers taken, however deep the dive.** Each dive adds
   its finger to the end of the trail, and each step back takes off just the last one. Zooming out
   loses nothing that was found or noted.
3. **A treasure is requested only if it can be reached from the current hand,** and its distance is
   that of a shortest way. The request is for the first missing treasure that can be reached: your
   pick, and then the usual order. At the first hand there's always one, until the hunt is won.
4. **The card's way out works.** When nothing is requested and the hunt isn't won, it goes back at
   least one hand, to the nearest one on the trail that has a request. Working out the request and
   the way out never stops with an error.
5. **A dive notes the passage that it took, and no other,** and finds a treasure just when that
   hand wears one that's missing. No passage or find is ever listed twice.
6. **Each dive counts once,** up to and including the one that finds the third treasure. Zooming
   out never changes the count.
7. **A new hunt keeps the notebook,** and starts at the first hand with no finds, dives or pick,
   and the treasures in their new places. It only replaces a hunt that's been won.
8. **Every hunt can be won,** from wherever you've got to, by zooming out and diving.
9. **Each maze keeps its own progress.** Updating or erasing one maze's progress changes no
   other's, and a maze opens with just what was kept for it.
10. **A win is recorded once,** at the dive that finds the third treasure, and no other dive changes
    the record. Your best becomes the lower of that hunt's score and your best so far.
11. **Picking costs no dive, and changes no trail, notebook, find or hiding place.** It picks a
    missing treasure, clears the one that's already picked, and does nothing for a found one. A
    pick lasts through dives and zooming out, and ends at the dive that finds it.
12. **Par is worked out with nothing picked,** and working it out always ends.

Rules 3, 4 and 8 rely on a check that's run on each maze as it's made. The check is that the maze's
distances are right, and that its passages keep to the first rule under Mazes, below. Passages are
drawn again until they pass, and it's proved that the page never has a maze that fails. In the same
way, a first hunt's hiding places are drawn again until par is at least 10, except in Maze 1.

### Where the proofs stop

No proof says what the page draws, which move a control asks for, that it asks for only one, or that
the page never stops with an error. A little of the code between the rules and the screen is proved,
assuming that the page runs as Stet's experimental model of pages says.

- **Moves.** It's proved that the page gives the rules the finger, the depth or the treasure that
  was asked for, that Zoom out steps back and never jumps, and that picking makes no move and plays
  no finger's note or fanfare. It's only tested that each control asks for the right move, that a
  move goes to the maze that you're in, and that zooming out, picking and a new hunt leave the
  record alone. Going back by just one hand is tested 70,000 deep, and 1,000 for the wheel and a
  pinch.
- **The card.** Its words, its pictures and the shelf's mark are only tested. So are the choice of
  new hiding places, the figures for par and the score, and that following the card makes par.
- **Mazes.** It's proved that a maze is made from its number alone. Tests of all 999 check that
  making one ends, that its passages and first hunt haven't changed, and that no two are alike. They
  also check its one-way passages, its hiding places and its map's layout.
- **Changing mazes.** It's proved that opening a maze by its number saves no move and plays no
  finger's note. It's proved that the list has just the right mazes, in order, each with its own
  count and record, and that the next maze is the right one. It's only tested that the maze you
  asked for is the one that opens, that "Next maze" makes no move, and that a gesture is dropped. So
  are the rows' words and the camera's cut.
- **Start over.** It's proved never to run before a yes in a dialog. It's only tested that a yes
  erases just the maze that was named, and that no other control loses a notebook.
- **The stage.** It's proved that working out a hand's pose follows the maze. Which hands are drawn,
  where, and what they wear is only tested. So are the camera's flight, and its view 100,000 deep.
- **The map.** It's proved that its list of arrows has every noted passage and no other, each to the
  right pose, that each such pose counts as met, and that an arrow counts as one way just when no
  dives lead back. It's only tested that no other pose but the first counts as met, and that the
  arrows, the trail, the cross and the legend are drawn as they should be.
- **Saving, tabs, double clicks, sound and the layouts are only tested.** The tests' phones are
  emulated, and a recording stands in for real speakers. That a crash brings no notice of a lost
  save relies on Stet recovering the save before it answers a read of files, which it doesn't
  promise.

## The rules

### Moving

- You dive by clicking a little hand or its finger's number, or by scrolling or pinching toward it.
  The five buttons and the keys 1 to 5 do the same. Curled fingers grow hands too, over the palm.
- You zoom out by scrolling or pinching back, with the button or Backspace, or by clicking a hand on
  the trail. The key 0 goes to the first hand, and there's nothing above that. Zooming out costs no
  dives, and refunds none.
- Just after a step out, zooming in goes back to the hand that was left. Once the camera is halfway
  out, it goes to the hand under the pointer.
- If a button, a key or another tab makes a move or a pick during a pinch or a scroll, that stands,
  and letting go makes no move.
- Two clicks or taps within half a second and 24 pixels are a double click. On the stage that's one
  dive, with or without reduced motion. When the first closes a dialog, the second does nothing, and
  nor does a third in the same half second. Otherwise the five buttons dive at every press, however
  fast, and the keys always do.
- Each finger plays a note, unless you turn the sound off. A step out plays it an octave lower, and
  a jump back plays one note. Picking and changing mazes are silent. So is scrolling until your
  first click or key, since a browser allows no sound before then.

### Hunting

- A treasure belongs to one finger of one pose, so it turns up wherever that passage does, and its
  hand glints until it's found. Diving into that hand finds it, even if it wasn't the one requested.
- The card asks for the thimble, the puppet and the ring, in that order, and says how many dives
  away the next one is. The map has a red cross on the pose to look for.
- The card only asks for a treasure that can be reached by zooming in alone. If you pass the point
  of no return for one, it says so and asks for another, or else says how far to zoom out.
- A heavy arrow on the map is a passage that you've taken, after which no dives lead back to the
  pose that you left. The legend and a screen reader call it one way.
- You can pick a missing treasure on the card's shelf to hunt it next. Picking another replaces it,
  and picking it again clears it. A pick is free, and lasts until you find that treasure. While it's
  out of reach it stays marked, and the card asks for the others until you zoom out far enough.
- Once you've found all three, you can hide them again. The new hunt has the same maze and notebook,
  and no pick.

### Par and records

- Par is the dives that it takes to follow each request by a shortest way, in the usual order
  whatever you pick. Where shortest ways tie, it counts the unluckiest, so following the card always
  makes par if you pick nothing.
- A hunt's score is its dives minus its par. Each maze's record counts your wins there, and keeps
  your lowest score.

### Mazes

- Every maze has the same poses in the same three regions, and High Five is the first hand. Dives
  lead from it to every pose, and from each pose to the rest of its region, but never to an earlier
  region.
- Each region leads on to the next, each pose repeats itself on one finger, and two to five passages
  are one way. No two mazes have just the same poses leading to each other.
- Each region hides one treasure, never on High Five's fingers. A first hunt's par is at least 10.
  Only Maze 1's is sure to tour the regions in their order.
- A maze's number gives everyone the same passages and first hunt, and will in later versions too.
- Poses stay put on the map, no arrow runs over one, and no finger's number hides another. Neither
  the trail nor an arrow covers a pose's name.

### Changing mazes

- You can change mazes at any time, with the button by the notebook's heading. Type a number from 1
  to 999, or choose from the list. That costs no dive, and drops an unfinished pinch or scroll.
- The list has the current maze, and each one that has a passage in its notebook. After a win, "Next
  maze" opens the lowest-numbered one whose notebook is empty. A pick alone counts for neither.
- Each maze has its own trail, notebook, hunt, pick and record, and nothing done in one changes
  another. Start over erases all of those for one maze, which returns to its first hunt.

### Saving and tabs

- The game is saved in the browser at every move, and outlasts a crash.
- Tabs share one game, with its picks and its choice of maze. A move in a tab that hasn't yet heard
  of a change of maze is made in the maze that the tab showed. If another tab changes mazes while
  Start over is asking, a yes erases the maze that it named.
- A save from before there were mazes opens in Maze 1, where a hunt that's already won counts as one
  win. A save from before there were picks opens with none.
- A save can't be read if it's damaged, names a maze out of range, lists a passage or a find twice,
  puts two treasures on one hand, or picks a found one. It's then set aside, if there's room, and
  the game that an earlier version left is opened, or else a new one starts. A notice says which,
  and stays until you dismiss it. It calls a blank game, such as Start over leaves, a new one.
- A tab that read its save before it was damaged gives no notice, since nothing is lost. It plays
  on, and its next move saves the game again.

### Screens

- On every screen from 320 by 568, or 568 by 320, up, no control covers a finger's number or a
  little hand's palm while the camera is at rest, and the numbers are at least 12 pixels across.
  Only the latest find's toast shows, and a click goes through a tooltip.
- Each number sits on a visible part of its own finger, clear of the other numbers and of any
  treasure. Where the puppet fills a finger, its number sits beside it.
- On a phone held sideways, or in a short window, the trail and the buttons are in columns beside
  the hand. They show with the card's request and distance, with no scrolling. A swipe on the card
  brings up the notebook, which is below the hand on a screen under 656 pixels wide.

## Limits

- **Don't serve an earlier version again.** One from before the mazes can't read this one's save,
  so its first move replaces that with its own game. Every maze is then lost, and this version opens
  with no notice. One from before picking drops every pick. A tab that was merely left running one
  does no harm: it says that it can't save.
- Damage to any part of a save loses every maze. If that save fills over half the browser's room,
  it isn't set aside, and later moves can't be saved.
- The browser has room to save about half a million hands of trail, which the mazes share, and a
  dive then takes most of a second. Full notebooks for all 999 mazes take two thirds of that room,
  and make a move take about a quarter of a second.
- Tabs have to take turns, since the browser has no lock on its storage. If two move within a few
  hundredths of a second, one move may be lost.
- The hand's numbers may be under 12 pixels on a phone held sideways, when it's at least 800 wide
  and the browser's bars leave less than 320 of its height. A narrower one keeps their size, and
  has to be scrolled. They may also be under 12 below a lost save's notice, in a short window.
- High-contrast themes lose the legend's colors, and a dark one dims the map's arrows.
- Toasts and notices stay put as the page scrolls, so on a phone you can scroll the hand under one.

## The code

| In site/src | Files |
|-|-|
| The rules | maze, mazes, routes, treasures, game with its parts par and guarantees, first_hunts, scores, progress, atlas |
| Shapes, layout and motion, as plain functions | geometry, anatomy, numbering, camera, grip, scene, sketch |
| State and input | saving, play, camera_rig, steering, double_clicks, keys, sound |
| Views | app, stage, controls, quest, notebook, chooser, help, artwork, trinkets |

saving.stet keeps the save, play.stet makes the moves in it, and camera_rig.stet flies the camera
after them. steering.stet turns taps, pinches and the wheel into moves. site/style.css lists the
three layouts and the sizes that each serves, and each has one sheet in site/styles/layouts.

The zoom is endless because nothing stores a magnification. The game holds a list of fingers, the
camera holds a place along that list, and each frame is drawn from three hands above it.

No maze is stored. mazes.stet seeds a generator with the number, seats the poses on the map's
honeycomb, and joins only neighbors, which keeps the map clear. Saves and scores depend on all the
passages and first hunts, so tests hold a digest of them. If one fails, mend the code and leave the
digest.

A file's tests are beside it, and the page tests share their steps in helpers.tests. layout.tests
tries both sides of each size at which the layout changes. model.tests compares the game with a
plain version of it, in two tabs and three mazes. That version, the spec functions, and the tests'
own tables and searches look like copies of the code. Keep them apart from it, so that one slip
can't change both.

The scripts in test/ drive Chromium to do what a page test can't. They kill the browser, measure
contrast, record the sound, play on from a save that has every passage of every maze, and look at
what's painted under the hand's numbers in Maze 1 and over the names on four full maps.
numbering.tests and sketch.tests work out those last two for every maze.

The page uses Stet's look, icons, dialog, toasts, tooltips, shortcuts and extra/gestures. It leaves
extra/zoomable, which is for a picture that has edges and a largest scale. It also leaves
extra/tree_view, since the maze has loops, and extra/panes, since the map has one shape and moves
below the stage on a phone. The mazes' rows are buttons of one sentence each, with no columns to
sort, so they leave extra/data_table. Double clicks leave the Taps of extra/gestures, which allows
less than half a second.
