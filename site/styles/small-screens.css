/* In a short window, the notebook scrolls past a stage that stays put. */
@media (height < 44rem) {
  .game { height: auto; min-height: 100dvh }
  .world { position: sticky; top: 0; height: 100dvh }
  .trail { --step: 2rem }
}

/* Beside a narrow stage, the trail keeps to the edge, where no pose has a palm. */
@media (width < 60rem) {
  .trail { --step: 2rem; margin-inline: 0.25rem }
}

@media (width < 50rem), (height < 34rem) {
  h1, h2 { font-size: 1.25rem }
  .world > header { padding: 0.3rem 0.5rem 0 0.75rem }
  .signpost .drawn-bead > * { scale: 1.3 }
  .trail .bead { width: 0.85rem; height: 0.85rem }
  .whereabouts, .first-hint { margin: 0 0.75rem }
  .whereabouts strong, .first-hint { font-size: 1.05rem }
  .whereabouts span, .first-hint small { font-size: 0.75rem }
  .fingers { gap: 0.2rem; padding: 0.4rem 0.4rem 0.7rem }
  .tile { padding-top: 1rem; font-size: 0.62rem; letter-spacing: -0.02em }
  .tile .portrait, .tile.back svg { height: 2.3rem }
  .tile .bead { top: 0.15rem; left: 0.15rem }
  .tile .new { top: 0.1rem; right: 0.25rem }
  .quest { margin-inline: 0.75rem; padding-inline: 0.75rem }
  .rebus .portrait { width: 3.5rem; height: 3.5rem }
  .notebook { padding-inline: 0.75rem }
}

/* On a phone, the stage and the request share the screen, and the map is below them. */
@media (width < 50rem) {
  .game { grid-template: "world" "quest" "notebook" / minmax(0, 1fr); height: auto }
  .world {
    position: relative;

    /* On any shorter stage, the hand's numbers would be under 12 pixels across. */
    grid-template: "header" auto "trail" auto "stage" minmax(288px, 1fr) "fingers" auto / minmax(0, 1fr);
    height: max(100svh - 12.5rem, min(28rem, 100svh));
    min-height: min-content;
  }
  .stage { contain: size }
  .trail { --step: 1.75rem; grid-area: trail; width: auto; margin: 0 0.75rem }
  .trail ol, .trail li { flex-flow: row wrap }
  .toasts { --toasts-inset: 0 auto auto 0 }
  .toasts:has([data-kind="warning"]) { --toasts-inset: 0 0.5rem auto }
}

@media (prefers-reduced-motion: reduce) {
  .game * { animation: none !important; transition: none !important }
}
