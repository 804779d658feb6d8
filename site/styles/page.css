/* The page's frame, and what all its parts share. */
:root {
  --ink: #241a2e;
  --paper: #fbf3e1;
  --pencil: #6f6254;
  --gold: #ffd24d;
  --page-width: clamp(24rem, 37vw, 38rem);
  --font-heading: "Iowan Old Style", "Palatino Linotype", Palatino, Georgia, serif;
}

h2 { margin: 0; font: italic 700 1.45rem / 1.2 var(--font-heading) }

.game {
  display: grid;
  grid-template: "world quest" auto "world notebook" minmax(0, 1fr) / minmax(0, 1fr) var(--page-width);
  height: 100dvh;
  background: radial-gradient(#d9cbae 1px, transparent 1.3px) 0 0 / 18px 18px var(--paper);
  color: var(--ink);
}

.toasts { --toasts-inset: 0 calc(var(--page-width) + 6.5rem) auto auto; width: 17rem }
.toast { border: 2px solid var(--ink); background: var(--gold); color: var(--ink); font: italic 700 1.1rem var(--font-heading) }

/* Only the latest find is announced, since a second toast would reach down over the hand. */
.toast[data-kind="success"] ~ .toast[data-kind="success"] { display: none }

/* A warning stays until it's dismissed, so it has a strip of its own above the stage. */
.game:has(.toast[data-kind="warning"]) .world { padding-top: 4rem }
.toasts:has([data-kind="warning"]) {
  --toasts-inset: 0 calc(var(--page-width) + 0.5rem) auto 0.5rem;
  display: flex;
  flex-direction: column-reverse;
  width: auto;
}
.toast[data-kind="warning"] { background: var(--paper); font: 600 0.85rem / 1.2 var(--font-sans) }

/* A tooltip may lie over the hand, so it lets a click through. */
.floating-panel:has([role="tooltip"]) { pointer-events: none }

/* A finger's number, in its color. */
.bead {
  display: inline-grid;
  place-items: center;
  flex: none;
  width: 1.15rem;
  height: 1.15rem;
  border-radius: 50%;
  background: var(--finger);
  color: white;
  font: 700 0.72rem / 1 var(--font-sans);
}

/* The look pulls a question's warning up into this margin. */
.confirm h2 { margin-bottom: 1rem }

.help { width: 36rem; background: var(--paper) }
.help h2 { outline: none }
.help p { margin-block: 0.7rem; color: inherit }
.help footer { display: flex; justify-content: space-between; margin-top: 1rem }
