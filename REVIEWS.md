# Reviews

## 2027-01-08, of 7ce39da

One small bug, and none in the brief's three rules or in picking.

### Bug: a double click on a maze in the list costs a dive there

- **Input.** On a first visit, in a page of 1280 by 800, press 2. Go to Maze 7, and press 1. Open
  the list of mazes, and double-click the words "Maze 1" in its first row, at (445, 440). The clicks
  were 0.12 s apart.
- **Right answer.** Maze 1 opens as she left it: Peace at depth 1, "1 dive taken" and "1 of 90
  passages". README.md says that changing mazes costs no dive, and she aimed at no hand.
- **What it did.** Maze 1 opened and took a dive: depth 2, "2 dives taken" and "2 of 90 passages",
  also after a reload. Zooming out refunds nothing, so following the card from then on won with
  "15 dives taken · par 14".

It does the same at 1920 by 1080. It depends on what's behind the dialog: at both sizes it happened
over the row's words, and not at the row's middle or on Go.

### Gaps, for the owner to decide

1. **Damage to one maze loses them all.** I won Maze 7, and then spoiled one finger of Maze 1's
   trail in the save. The notice showed, and Maze 7's notebook and win were gone too. That's as
   README.md says, but should the mazes that can still be read be kept?
2. **After a very large save is damaged, nothing is saved again.** I cut five bytes off a save of
   999 full notebooks (3.3 MB). A new game started, but the old text wasn't set aside as README.md
   says. Moves brought "Your changes couldn't be saved on this device", and a reload lost them, even
   after Start over. I haven't counted it as a bug, since I made both the save and the damage by hand.
3. **README.md's warning about earlier versions names the wrong case.** It speaks of a tab that
   still runs one. Such a tab did no harm: it said that it couldn't save. But serving the version
   before the mazes again, and making one move, lost every maze, and this version then opened with
   no notice. Serving the version before picking lost the picks. The owner has accepted the warning,
   so should it name a rollback? I built those versions with today's Stet.

Two tabs that moved 0.01 s apart lost 1 move in 15 tries, and none at 0.1 s, as the owner has accepted.

### What I tried, and found right

The page was the built site, in Chromium. I didn't listen to it, or use a screen reader.

- All 999 mazes against a model of my own: par, what can be reached, one-way passages, hiding
  places, and that no two are alike.
- About 1,300 random steps in two tabs against that model, with 34 wins: dives, picks, zooming out,
  changing mazes, new hunts, Start over and reloads.
- About 500 random scrolls and pinches, mixed with keys and picks, with and without reduced motion.
  None brought an error or left the camera stuck.
- Saves from five earlier versions, storage that's blocked or full, a move straight after a crash,
  999 full notebooks (0.25 s a move), and a trail of 400,000 hands (0.6 s).
- Finding a pick while its button has the focus, keys while a dialog is open, odd maze numbers, a
  double click on Start over, and picking by touch at 320 pixels wide.
