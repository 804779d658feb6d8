/* The stage and the controls that lie over it. */
@property --sky { syntax: "<color>"; inherits: true; initial-value: #1b535c }

.in-schoolyard { --sky: #1b535c }
.in-rock_show { --sky: #3a2b78 }
.in-tea_party { --sky: #702a48 }

.world {
  grid-area: world;
  display: grid;
  overflow: clip;
  background: radial-gradient(circle at 50% 42%, #ffffff1f, transparent 60%) var(--sky);
  color: var(--paper);
  transition: --sky 0.9s;
  user-select: none;
}

.stage { grid-area: stage; width: 100%; height: 100%; overflow: visible; touch-action: none }
.stage.aiming { cursor: zoom-in }
.stage * { pointer-events: none }
.mist { fill: var(--sky) }
.signpost { animation: appear 0.25s }
.halo { fill: #ffffff1a; stroke: white; stroke-width: 1.6; stroke-dasharray: 0.1 4.5; stroke-linecap: round }
.sunburst { fill: none; stroke-width: 320; stroke-dasharray: 1 1 }
.glint { fill: var(--gold); stroke: var(--ink); stroke-width: 1.2; animation: twinkle 0.8s infinite alternate ease-in-out }

@keyframes appear { from { opacity: 0 } }
@keyframes twinkle { from { scale: 0.6; rotate: -15deg } }

.world > header { grid-area: header; z-index: 1; display: flex; align-items: center; gap: 0.25rem }
.world > header button { background: none; color: inherit }
.world > header button:hover { background: #ffffff26 }
.world > header svg { width: 1.3rem; height: 1.3rem }
h1 { margin: 0 auto 0 0; font: italic 700 var(--title-size) / 1.3 var(--font-heading) }

.whereabouts { place-self: end; z-index: 1; text-align: end; pointer-events: none }
.whereabouts strong { display: block; font: italic 700 var(--pose-name-size) / 1.15 var(--font-heading) }
.whereabouts span { font-size: var(--caption-size); opacity: 0.85 }

.first-hint {
  place-self: end start;
  z-index: 1;
  width: 8em;
  color: var(--gold);
  font: italic 700 var(--hint-size) / 1.2 var(--font-heading);
  pointer-events: none;
}
.first-hint small { display: block; color: var(--paper); font: var(--caption-size) / 1.9 var(--font-sans) }

.fingers { grid-area: fingers; z-index: 1; display: grid; justify-content: center }

.tile {
  container-type: inline-size;
  position: relative;
  display: grid;
  justify-items: center;
  align-content: end;
  border: 2px solid var(--ink);
  background: var(--paper);
  box-shadow: 0 3px 0 var(--ink);
  color: var(--ink);
  font-weight: 600;
  white-space: nowrap;
  cursor: pointer;
  transition: translate 0.12s, background 0.12s;
}
.tile.aimed, .tile:enabled:not(.back):hover { translate: 0 -3px; background: white }
.tile:enabled:active { translate: 0 2px }
.tile .name, .tile.back span { font-size: min(1em, 17.5cqi) }
.tile .portrait { max-width: 100cqi }
.tile .bead { position: absolute }
.tile .new { position: absolute; color: #b4432f; font: italic 700 var(--new-mark-size) var(--font-heading) }
.tile.back { background: color-mix(in srgb, var(--sky), white 14%); color: var(--paper) }
.tile.back svg { width: 1.7rem }
.tile.back:disabled { opacity: 1; color: #fbf3e155; cursor: default }
.world button:focus-visible { outline: 3px solid var(--gold); outline-offset: 2px }

/* The layout says where the trail goes, and how large each --step is. */
.trail { z-index: 1; outline: none }
.trail ol, .trail li { display: flex; align-items: center; margin: 0; padding: 0 }
.trail button { display: grid; place-items: center; width: var(--step); height: var(--step); padding: 0; border-radius: 50%; background: color-mix(in srgb, var(--sky), white 14%); cursor: pointer }
.trail button:hover { background: color-mix(in srgb, var(--sky), white 30%) }
.trail button[aria-current="true"] { background: var(--paper) }
.trail .portrait { width: 80%; height: 80% }
.trail .bead { font-size: 0.65rem }
.trail .gap { align-self: safe center; color: var(--paper); font-size: 0.75rem }
.trail li::before { content: none }
