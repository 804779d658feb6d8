/* The page's frame, and what all its parts share. */
:root {
  --ink: #241a2e;
  --paper: #fbf3e1;
  --pencil: #6f6254;
  --gold: #ffd24d;
  --font-heading: "Iowan Old Style", "Palatino Linotype", Palatino, Georgia, serif;

  /* The hand's numbers are 13 of the stage's 400 units across. To keep them 12 pixels on a phone,
     they're enlarged by this much, and the stage is at least this many pixels each way. */
  --small-stage-numbers: 1.3;
  --least-stage: 288;
}

h2 { margin: 0; font: italic 700 var(--heading-size) / 1.2 var(--font-heading) }

.game {
  display: grid;
  background: radial-gradient(#d9cbae 1px, transparent 1.3px) 0 0 / 18px 18px var(--paper);
  color: var(--ink);
}

@media (prefers-reduced-motion: reduce) {
  .game * { animation: none !important; transition: none !important }
}

.toasts { width: 17rem }
.toast { border: 2px solid var(--ink); background: var(--gold); color: var(--ink); font: italic 700 1.1rem var(--font-heading) }

/* Only the latest find is announced, since a second toast would reach down over the hand. */
.toast[data-kind="success"] ~ .toast[data-kind="success"] { display: none }

/* A warning stays until it's dismissed, so it's wide and quiet, and any find is announced below it. */
.toasts:has([data-kind="warning"]) { display: flex; flex-direction: column-reverse; width: auto }
.toast[data-kind="warning"] { background: var(--paper); font: 600 0.85rem / 1.2 var(--font-sans) }

/* A tooltip may lie over the hand, so it lets a click through. */
.floating-panel:has([role="tooltip"]) { pointer-events: none }

/* A finger's number, in its color. */
.bead {
  display: inline-grid;
  place-items: center;
  flex: none;
  width: 1.15rem;
  height: 1.15rem;
  border-radius: 50%;
  background: var(--finger);
  color: white;
  font: 700 0.72rem / 1 var(--font-sans);
}

/* The look pulls a question's warning up into this margin. */
.confirm h2 { margin-bottom: 1rem }

.help { width: 36rem; background: var(--paper) }
.help h2 { outline: none }
.help p { margin-block: 0.7rem; color: inherit }
.help footer { display: flex; justify-content: space-between; margin-top: 1rem }
