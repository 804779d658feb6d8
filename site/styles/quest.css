/* The request, on a card that's taped into the notebook. */
.quest {
  grid-area: quest;
  position: relative;
  margin-block: 1.1rem 0.6rem;
  padding-block: 0.85rem 0.5rem;
  border-radius: 3px;
  background: #fffdf7;
  box-shadow: 0 1px 2px #4a371f40, 0 4px 12px #4a371f1f;
  outline: none;
}
.quest::before {
  content: "";
  position: absolute;
  top: -0.6rem;
  left: 40%;
  width: 20%;
  height: 1.15rem;
  background: #e9c66fa6;
  rotate: -2deg;
}
.quest p { margin: 0; font-size: 0.875rem; line-height: 1.35 }
.quest mark { padding: 0.1rem 0.45rem; border-radius: 0.3rem; background: var(--gold); color: inherit; font-weight: 700 }
.quest footer { display: flex; align-items: center; justify-content: space-between; margin-top: 0.4rem; padding-top: 0.4rem; border-top: 1px dashed #cdbfa5 }

/* Every errand takes the same room, so the map stays still as they change. */
.errand { display: grid; grid-template-columns: 1fr auto; align-content: start; gap: 0.35rem 0.5rem; min-height: 6.3rem }
.errand > :first-child { display: grid; justify-items: start; align-content: start; gap: 0.3rem }
.distance { grid-column: span 2 }
.score, .distance small { color: var(--pencil) }

.rebus { display: flex; align-items: center; align-self: start }
.rebus .portrait { margin-inline: -0.35rem }
.rebus > span { display: grid; justify-items: center; color: var(--finger) }

.shelf { display: flex; gap: 0.4rem }
.shelf > * { display: grid; flex: none; width: 2.2rem; height: 2.2rem; padding: 0.2rem }
.shelf .found { border-radius: 50%; background: #ffe9a6; animation: pop 0.6s }

/* A missing treasure is a raised key, like the fingers' buttons. */
.shelf button { padding: 0.1rem; border: 1px solid var(--pencil); border-radius: 0.5rem; background: var(--paper); box-shadow: 0 2px 0 var(--pencil); cursor: pointer }
.shelf button:hover { background: white }
.shelf button:active, .shelf button[aria-pressed="true"] { translate: 0 2px; box-shadow: none }
.shelf button svg { width: 100%; height: 100%; filter: grayscale(1); opacity: 0.6 }

/* Her pick stays down, in the red of the map's cross. It's dark and heavy, so it stands out without its color. */
.shelf button[aria-pressed="true"] { padding: 0; border: 3px solid var(--ink); background: #c92c24; color: white }
.shelf button[aria-pressed="true"] svg { filter: grayscale(1) brightness(1.25); opacity: 1 }

@keyframes pop { 40% { scale: 1.5 } }
