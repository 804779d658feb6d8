/* The stage and the card share the first screen, with the trail in a row above the hand and the
   buttons below it. The notebook comes after them. */
@media (width < 35.5rem),
  (width < 50rem) and (height >= 44rem),
  (width < 50rem) and (height >= 34rem) and (orientation: portrait)
{
  :root {
    --title-size: 1.25rem;
    --heading-size: 1.25rem;
    --pose-name-size: 1.05rem;
    --hint-size: 1.05rem;
    --caption-size: 0.75rem;
    --new-mark-size: 0.75rem;
  }

  .game { grid-template: "world" "quest" "notebook" / minmax(0, 1fr) }
  .world {
    --card-height: 12.5rem;

    position: relative;
    grid-template: "header" auto "trail" auto "stage" minmax(calc(var(--least-stage) * 1px), 1fr) "fingers" auto / minmax(0, 1fr);

    /* It leaves room for the card, unless it would then be under 28rem, which about fits its rows. */
    height: max(100svh - var(--card-height), min(28rem, 100svh));
    min-height: min-content;
  }

  .world > header { padding: 0.3rem 0.5rem 0 0.75rem }
  .stage { contain: size }
  .signpost .drawn-bead > * { scale: var(--small-stage-numbers) }
  .whereabouts, .first-hint { grid-area: stage; margin: 0 0.75rem }

  .trail { --step: 1.75rem; grid-area: trail; place-self: start; margin: 0 0.75rem }
  .trail ol, .trail li { flex-flow: row wrap; gap: 2px }
  .trail .bead { width: 0.85rem; height: 0.85rem }
  .trail .gap { padding: 0.15rem }

  .fingers { grid-template-columns: repeat(6, minmax(0, 6.2rem)); gap: 0.2rem; padding: 0.4rem 0.4rem 0.7rem }
  .tile { gap: 0.1rem; padding: 1rem 0 0.35rem; border-radius: 0.8rem; font-size: 0.62rem; letter-spacing: -0.02em }
  .tile .portrait, .tile.back svg { height: 2.3rem }
  .tile .bead { top: 0.15rem; left: 0.15rem }
  .tile .new { top: 0.1rem; right: 0.25rem }

  .quest { margin-inline: 0.75rem; padding-inline: 0.75rem }
  .rebus .portrait { width: 3.5rem; height: 3.5rem }
  .notebook { padding-inline: 0.75rem }

  /* A find is announced over the title. */
  .toasts { --toasts-inset: 0 auto auto 0 }

  /* A warning stays until it's dismissed, so it has a strip of its own above the stage. */
  .toasts:has([data-kind="warning"]) { --toasts-inset: 0 0.5rem auto }
  .game:has(.toast[data-kind="warning"]) .world { padding-top: 4rem }
}
