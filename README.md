# Hands All the Way

Every fingertip of this hand grows a smaller hand, and so on forever. Zooming in is travel through
a maze of 18 poses, some of whose passages go only one way. Three rare hands wear a thimble, a
puppet and a ring, and a notebook sketches the maze as you hunt for them.

It's a page of HTML and SVG, written in Stet. Stet's pages are experimental, and this one has only
been tried in Chromium.

    stet run --watch                  # serves the page, and prints its address
    stet prove --thorough             # proves the claims
    stet test --thorough --scripts    # runs the tests, some of which need Chromium

## How to play

- **Dive** by clicking a little hand, or by scrolling or pinching toward it. The five buttons and
  the keys 1 to 5 do the same.
- **Zoom out** by scrolling or pinching back, with the button or Backspace, or by picking a hand on
  the trail. The key 0 goes all the way.
- **Hunt** for the treasure on the card, which says how many dives away it is. The map has a red
  cross on the pose to look for, and the hand that wears it glints.
- **Find all three,** and you can hide them again. The maze stays the same and you keep your
  notebook, so try for par: the dives that it takes to follow each request by a shortest way.

Each finger plays a note, unless you turn the sound off. The game is saved in the browser, and its
tabs share one game.

## Where the brief was silent

- "Can be reached" means by zooming in alone. If you pass the point of no return for a treasure, the
  card asks for another, or else says how far to zoom out.
- A treasure belongs to one finger of one pose, so it turns up wherever that passage does. Diving
  into its hand finds it, even if it wasn't the one requested.
- Curled fingers grow hands too, which hang over the palm.
- There's a first hand, and nothing above it. Zooming out costs no dives, and refunds none.

## The rules, and what's proved

These are proved of the game's rules, in maze.stet, routes.stet and game.stet.

1. **The same finger of the same pose always leads to the same next pose.** At any depth, a dive
   ends at the pose that one fixed table gives for that pose and finger.
2. **Zooming out retraces the exact list of fingers taken, however deep the dive.** Each dive adds
   its finger to the end of the trail, and each step back takes off just the last one. Zooming out
   loses nothing that was found or noted.
3. **A treasure is requested only if it can be reached from the current hand.** Each request has a
   route that ends at its treasure, and no shorter one exists. There's a request whenever a missing
   treasure can be reached, and there's always one at the first hand until the hunt is won.
4. **A dive notes the passage that it took, and no other,** and finds a treasure just when that
   hand wears one that's missing. Neither is ever listed twice.

Everything else is only tested: that the controls make the right moves, that the stage, the card and
the map show what the game holds, the camera's flight (its view is checked 100,000 hands deep), par,
how far the card says to zoom out, where treasures are hidden, saving, and the fit on a phone. The
tests play with the sound on, but nothing checks how it sounds.

## The code

| In site/src | |
|-|-|
| The rules | maze, routes, treasures, game |
| Shapes and layout, as plain functions | geometry, anatomy, camera, scene, sketch |
| State and input | play, steering, keys, sound |
| Views | app, stage, controls, quest, notebook, help, artwork, trinkets |

The zoom is endless because nothing stores a magnification. The game holds a list of fingers, the
camera holds a place along that list, and each frame is drawn from three hands above it.

The page uses Stet's look, icons, dialog, toasts, tooltips, shortcuts and extra/gestures. It leaves
extra/zoomable, which is for a picture that has edges and a largest scale. It also leaves
extra/tree_view, since the maze has loops, and extra/panes, since the map has one shape and moves
below the stage on a phone.
