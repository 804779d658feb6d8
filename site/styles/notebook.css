/* The notebook's map. */
.in-schoolyard { --wash: #cfe8e0 }
.in-rock_show { --wash: #ddd6f5 }
.in-tea_party { --wash: #f8d5da }
.your-trail { --wash: var(--gold) }

.notebook { grid-area: notebook; position: relative; display: flex; flex-direction: column; padding-block: 0.2rem 0.7rem }
.notebook header { display: flex; flex-wrap: wrap; align-items: baseline; gap: 0 0.6rem }
.notebook header button { align-self: center; border: 1px solid var(--pencil); background: #fffdf7; font-weight: 600 }
.notebook header button:hover { background: var(--gold) }
.notebook p { margin: 0; color: var(--pencil); font-size: 0.8rem }

/* This has room for its longest text, so it doesn't wrap and move the map partway through a game. */
.tally { flex: 1 0 13.5rem; text-align: end }

.map { flex: 1; width: 100%; min-height: 0; stroke-linecap: round; stroke-linejoin: round }

.spot ellipse { fill: var(--paper); stroke: #bfb094; stroke-dasharray: 3 5; transition: fill 0.6s }
.spot.met ellipse { fill: var(--wash); stroke: var(--pencil); stroke-dasharray: 176 20 }
.spot.sought ellipse { stroke: #c92c24; stroke-width: 1.6 }
.spot.here ellipse { stroke: var(--ink); stroke-width: 3; stroke-dasharray: none; filter: drop-shadow(0 0 5px #f5b400) }
.spot:not(.met) use { opacity: 0.4 }
.spot text { font: italic 700 12px var(--font-heading); text-anchor: middle }
.spot .name { fill: var(--ink); stroke: var(--paper); stroke-width: 4; paint-order: stroke }
.spot .unknown { fill: #b3a385; font-size: 19px }
.cross { fill: none; stroke: #c92c24; stroke-width: 3.5 }

.arrow path { fill: none; stroke: #4b4038; stroke-width: 1.5 }
.arrow .highlight { stroke: var(--gold); stroke-width: 10; opacity: 0.75 }
.arrow .shaft { stroke-dasharray: 1 2; animation: sketch 0.5s }
.arrow .head, .arrow .drawn-bead { animation: appear 0.3s 0.35s backwards }

/* A passage of no return is heavy and has a solid head, so it stands out without its color. */
.one-way path:not(.highlight) { stroke: #9c1c16; stroke-width: 4; stroke-linecap: round; stroke-linejoin: round }
.one-way .head { fill: #9c1c16 }

@keyframes sketch { from { stroke-dashoffset: 1 } }

.legend { display: flex; flex-wrap: wrap; justify-content: center; gap: 0 0.8rem }
.legend span::before {
  content: "";
  display: inline-block;
  width: 0.7rem;
  height: 0.7rem;
  margin-inline-end: 0.3rem;
  border: 1px solid #0003;
  border-radius: 50%;
  background: var(--wash);
  vertical-align: -1px;
}
.legend .one-way::before { content: none }
.legend svg { display: inline-block; height: 0.7rem; margin-inline-end: 0.3rem; vertical-align: -1px }
