# Reviews

## 2027-01-08, of 7ce39da

One small bug, and none in the brief's three rules or in picking.

### Bug: a double click on a maze in the list costs a dive there

- **Input.** On a first visit, in a page of 1280 by 800, press 2. Go to Maze 7, and press 1. Open
  the list of mazes, and double-click the words "Maze 1" in its first row, at (445, 440). The clicks
  were 0.12 s apart.
- **Right answer.** Maze 1 opens as she left it: Peace at depth 1, "1 dive taken" and "1 of 90
  passages". README.md says that changing mazes costs no dive, and she aimed at no hand.
- **What it did.** Maze 1 opened and took a dive: depth 2, "2 dives taken" and "2 of 90 passages",
  also after a reload. Zooming out refunds nothing, so following the card from then on won with
  "15 dives taken · par 14".

It does the same at 1920 by 1080. It depends on what's behind the dialog: at both sizes it happened
over the row's words, and not at the row's middle or on Go.

### Gaps, for the owner to decide

1. **Damage to one maze loses them all.** I won Maze 7, and then spoiled one finger of Maze 1's
   trail in the save. The notice showed, and Maze 7's notebook and win were gone too. That's as
   README.md says, but should the mazes that can still be read be kept?
2. **After a very large save is damaged, nothing is saved again.** I cut five bytes off a save of
   999 full notebooks (3.3 MB). A new game started, but the old text wasn't set aside as README.md
   says. Moves brought "Your changes couldn't be saved on this device", and a reload lost them, even
   after Start over. I haven't counted it as a bug, since I made both the save and the damage by hand.
3. **README.md's warning about earlier versions names the wrong case.** It speaks of a tab that
   still runs one. Such a tab did no harm: it said that it couldn't save. But serving the version
   before the mazes again, and making one move, lost every maze, and this version then opened with
   no notice. Serving the version before picking lost the picks. The owner has accepted the warning,
   so should it name a rollback? I built those versions with today's Stet.

Two tabs that moved 0.01 s apart lost 1 move in 15 tries, and none at 0.1 s, as the owner has accepted.

### What I tried, and found right

The page was the built site, in Chromium. I didn't listen to it, or use a screen reader.

- All 999 mazes against a model of my own: par, what can be reached, one-way passages, hiding
  places, and that no two are alike.
- About 1,300 random steps in two tabs against that model, with 34 wins: dives, picks, zooming out,
  changing mazes, new hunts, Start over and reloads.
- About 500 random scrolls and pinches, mixed with keys and picks, with and without reduced motion.
  None brought an error or left the camera stuck.
- Saves from five earlier versions, storage that's blocked or full, a move straight after a crash,
  999 full notebooks (0.25 s a move), and a trail of 400,000 hands (0.6 s).
- Finding a pick while its button has the focus, keys while a dialog is open, odd maze numbers, a
  double click on Start over, and picking by touch at 320 pixels wide.

## 2027-01-08, a second review, of 12d63dc

This one looked where the first didn't, mostly at screen shapes, touch and the browser's settings.
It found two new bugs, and more ways to meet the first review's. None is in the brief's three rules.

### Bug 1: on a phone held sideways, a tap on Beckon's index finger zooms out

- **Input.** On a first visit, on a touch screen of 844 by 390, take fingers 5, 2, 5, 1, 1, which
  lead to Beckon. Tap the place of its index finger's number, at (197, 64).
- **Right answer.** The 2 shows there, and the tap dives to Three at depth 6, as it does at 390 by
  844 and 1280 by 800. README.md says that each number sits on a visible part of its own finger, and
  that a click on it takes that finger.
- **What it did.** The trail lies along that finger and hides the 2, and the trail's own red 1 sits
  on the finger beside it. The tap zoomed out to depth 4, and that was saved. Getting back costs a
  dive against par.

A longer trail covers the little hand's palm too. After seven 3s and then 5, 2, 5, 1, 1, the same tap
went from depth 12 to Okay at depth 9, and a tap on the palm, at (264, 71), went to depth 11. The 2 is
also covered at 800 by 360, 852 by 393, 915 by 412 and 932 by 430. With a mouse at 960 by 470, a
click there went from depth 12 to 10. No other pose in Maze 1 had a number or a palm covered.

### Bug 2, only in looks: Start over's question runs into its warning

- **Input.** Open the help, and press Start over, at 390 by 844 or 1280 by 800.
- **Right answer.** The heading and the warning below it are clear of each other.
- **What it did.** The tails of "Erase your notebook for Maze 1?" run into the letters of "You'll
  lose this maze's map, hunt and record." Both can still be read.

### The first review's bug isn't only in the list of mazes

On a touch screen of 390 by 844, take finger 2 on a first visit. Open the help, tap Start over, and
double-tap Cancel, at (230, 465). Nothing should change, but she's then at Thumbs Up with "2 dives
taken", also after a reload. A double tap on the Mazes dialog's Close, at (316, 338), dives to Point.

### Gaps, for the owner to decide

1. **On a smaller phone held sideways, the card is hard to get to.** At 740 by 360, 750 by 340 and
   568 by 320, the first screen has neither the card nor the fingers' buttons. A swipe on the hand
   or the sky doesn't scroll, and only one from the top 77 pixels does. It's much the same at 667 by
   375. Should the page be playable that way up?
2. **The hand's numbers are small on a phone held sideways:** 10 pixels across at 844 by 390, and 8
   at 844 by 340. README.md promises 12 only on a screen that's 320 wide. Should that hold here too?
3. **With reduced motion, a slow double click is two dives.** Clicks 0.31 s apart made one, and 0.35
   to 0.45 s apart made two. Without reduced motion, those made one. README.md says that a double
   click is one dive, and desktops commonly allow half a second for one. Should the page?
4. **In a dark high-contrast theme, the map's thin arrows are barely visible** once they're off the
   trail, being dark brown on black. The legend's colors are gone in both the dark and the light one.

### What I tried, and found right

The page was the built site, in Chromium, which emulated the phones and the themes. I used no real
phone or screen reader, and didn't listen to it.

- What lies over each number and each little hand's palm, in all 18 poses of Maze 1 with a long
  trail, at 17 sizes. A broad fingertip on all 90 numbers, at four of them. Only bug 1 came up.
- The full maps of all 999 mazes: no arrow, trail or one-way head covers the middle of a bead.
- Double clicks on each hand of a long trail, and on the buttons that open dialogs.
- The number pad, a French keyboard, a key that repeats, and Ctrl, Alt or Command with a digit.
- Wheel notches of several sizes and speeds, a trackpad's flick and pinch, and a sideways scroll.
- Coming back by the Back button, and waking a frozen tab, after another tab had played on.
- A crash just after a pick in Maze 7, and another just after Start over there.
- The names and states that a screen reader is given, and memory over 2,000 keys (about 5 MB).
