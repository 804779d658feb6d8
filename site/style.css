@import "stet/look";
@import "./styles/artwork.css";
@import "./styles/world.css";

@palette { color: #b4432f; gray: warm }

:root {
  --ink: #241a2e;
  --paper: #fbf3e1;
  --pencil: #6f6254;
  --gold: #ffd24d;
  --font-heading: "Iowan Old Style", "Palatino Linotype", Palatino, Georgia, serif;
}

body { background: var(--paper) }

.game { display: grid; grid-template: "world" 1fr / 1fr; height: 100dvh; color: var(--ink) }

/* A finger's number, in its color. */
.bead {
  display: inline-grid;
  place-items: center;
  flex: none;
  width: 1.15rem;
  height: 1.15rem;
  border-radius: 50%;
  background: var(--finger);
  color: white;
  font: 700 0.72rem / 1 var(--font-sans);
}
