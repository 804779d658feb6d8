@import "stet/look";

/* These have what's the same on every screen, and leave the rest to the layout. */
@import "./styles/page.css";
@import "./styles/artwork.css";
@import "./styles/world.css";
@import "./styles/quest.css";
@import "./styles/notebook.css";
@import "./styles/chooser.css";

/* Every screen gets just one of three layouts, so none undoes another, and their order doesn't
   matter. The sizes are in rems, which are usually 16 pixels. layout.tests tries both sides of each.

   desktop   From 50 wide and 34 tall (800 by 544 pixels). Any less would leave a stage, beside the
             card and above the buttons, on which the hand's numbers were too small.
   sideways  Any other screen that's wider than it's tall, if it's at least 35.5 wide (568, the
             smallest phone held that way) and under 44 tall (704, where the card fits below).
   upright   All the rest, which are mostly phones and small tablets. */
@import "./styles/layouts/desktop.css";
@import "./styles/layouts/sideways.css";
@import "./styles/layouts/upright.css";

@palette { color: #b4432f; gray: warm }
