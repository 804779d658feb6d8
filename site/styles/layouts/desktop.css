/* The stage is on the left, with the trail over its edge and the buttons below it. The card and the
   notebook are on the right. */
@media (width >= 50rem) and (height >= 34rem) {
  :root {
    --page-width: clamp(24rem, 37vw, 38rem);
    --title-size: 1.6rem;
    --heading-size: 1.45rem;
    --pose-name-size: 2rem;
    --hint-size: 1.5rem;
    --caption-size: 0.85rem;
    --new-mark-size: 0.75rem;
  }

  .game { grid-template: "world quest" auto "world notebook" minmax(0, 1fr) / minmax(0, 1fr) var(--page-width) }
  .world { grid-template: "header" auto "stage" minmax(0, 1fr) "fingers" auto / minmax(0, 1fr); min-height: 0 }

  @media (height >= 44rem) {
    .game { height: 100dvh }
    .world { position: relative }
  }

  /* The map would be too small if it had to fit here, so it scrolls past a stage that stays put. */
  @media (height < 44rem) {
    .game { min-height: 100dvh }
    .world { position: sticky; top: 0; height: 100dvh }
  }

  .world > header { padding: 0.75rem 1.25rem 0 }
  .whereabouts, .first-hint { grid-area: stage; margin: 0 1.5rem 0.5rem }

  /* The trail is one step wide, so a long count of hands doesn't push it over the stage. */
  .trail { --step: 2.75rem; grid-area: stage; place-self: start; width: var(--step); margin: 0.75rem 1.25rem }
  .trail ol, .trail li { flex-flow: column; gap: 2px }
  .trail .bead { width: 1rem; height: 1rem }
  .trail .gap { padding: 0.15rem }

  /* On a short stage the trail is smaller, so that it fits. On a narrow one it also keeps to the edge,
     where no pose has a palm. */
  @media (height < 44rem) { .trail { --step: 2rem } }
  @media (width < 60rem) { .trail { --step: 2rem; margin-inline: 0.25rem } }

  .fingers { grid-template-columns: repeat(6, minmax(0, 6.2rem)); gap: 0.5rem; padding: 0.5rem 1rem 1rem }
  .tile { gap: 0.1rem; padding: 0.45rem 0 0.35rem; border-radius: 0.8rem; font-size: 0.8rem }
  .tile .portrait, .tile.back svg { height: 3rem }
  .tile .bead { top: 0.3rem; left: 0.3rem }
  .tile .new { top: 0.25rem; right: 0.35rem }

  .quest { margin-inline: 1.25rem; padding-inline: 1rem }
  .rebus .portrait { width: 4.4rem; height: 4.4rem }
  .notebook { padding-inline: 1.25rem }

  /* A find is announced in the header, clear of its two buttons. */
  .toasts { --toasts-inset: 0 calc(var(--page-width) + 6.5rem) auto auto }

  /* A warning stays until it's dismissed, so it has a strip of its own above the stage. */
  .toasts:has([data-kind="warning"]) { --toasts-inset: 0 calc(var(--page-width) + 0.5rem) auto 0.5rem }
  .game:has(.toast[data-kind="warning"]) .world { padding-top: 4rem }
}
