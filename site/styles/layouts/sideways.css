/* The hand has the height, with the trail and the buttons in columns beside it. The card and the
   notebook scroll by on the right. */
@media (width >= 35.5rem) and (height < 34rem),
  (35.5rem <= width < 50rem) and (height < 44rem) and (orientation: landscape)
{
  :root {
    /* This is in rems, as the columns beside it are, so all three grow with the browser's text size. */
    --stage-room: calc(var(--least-stage) * 1rem / 16);
    --trail-width: 1.75rem;
    --least-buttons-width: 3.25rem;
    --least-header-height: 2rem;

    /* The card and the header take what those leave. */
    --page-width: min(20rem, 100% - var(--trail-width) - var(--stage-room) - var(--least-buttons-width));
    --header-height: clamp(var(--least-header-height), 100dvh - var(--stage-room), 2.75rem);

    --title-size: 1.25rem;
    --heading-size: 1.25rem;
    --pose-name-size: 1.05rem;
    --hint-size: 1.05rem;
    --caption-size: 0.75rem;
    --new-mark-size: 0.6rem;
  }

  .game { grid-template-rows: auto 1fr; grid-template-columns: minmax(0, 1fr) var(--page-width); min-height: 100dvh }
  .world {
    /* The buttons widen only once the stage has 2.25rem to spare. */
    --buttons-width: clamp(var(--least-buttons-width), 100% - var(--trail-width) - var(--stage-room) - 2.25rem, 4.5rem);

    grid-template:
      "header header fingers" var(--header-height)
      "trail stage fingers" minmax(0, 1fr)
      / var(--trail-width) minmax(0, 1fr) var(--buttons-width);
    height: 100dvh;
    min-height: 0;
  }

  /* Where the browser's bars leave too little height, a small phone keeps the hand's size, and scrolls. */
  @media (width < 50rem) and (height < 20rem) {
    .world { min-height: calc(var(--least-header-height) + var(--stage-room)) }
  }

  /* The stage and its columns take 23rem, and the map needs 18rem to go beside them. */
  @media (width >= 41rem) {
    .game { --warning-height: 5.5rem; grid-template-areas: "world quest" "world notebook" }
    .world { position: sticky; top: 0 }
    .quest { margin-inline: 0.75rem; padding-inline: 0.75rem }
  }

  /* With less, the map goes below. The card is one column, and a warning above it takes more lines. */
  @media (width < 41rem) {
    .game { --warning-height: 7.25rem; grid-template-areas: "world quest" "notebook notebook" }
    .world { position: relative }
    .quest { align-self: start; margin-inline: 0.5rem; padding-inline: 0.5rem }
    .errand > * { grid-column: span 2 }
  }

  .world > header { padding: 0 0.5rem 0 0.75rem }
  .world > header button { height: 100%; min-height: 0 }
  .signpost .drawn-bead > * { scale: var(--small-stage-numbers) }
  .whereabouts { grid-area: stage; margin: 0 0.75rem }
  .first-hint { grid-row: stage; grid-column: trail / stage; margin: 0 0.4rem }

  /* The trail's seven hands share the height that's left by its six numbers and its count of hands. */
  .trail {
    --numbers-height: 7.25rem;
    --step: min(var(--trail-width), (100cqh - var(--numbers-height)) / 7);

    container-type: size;
    grid-area: trail;
    place-self: stretch;
    margin: 0 -0.15rem 0 0.15rem;
  }
  .trail ol, .trail li { flex-flow: column; gap: 1px }
  .trail .bead { width: 0.85rem; height: 0.85rem }
  .trail .gap { padding: 0 }

  .fingers { grid-template: repeat(6, minmax(0, 5rem)) / minmax(0, 1fr); align-content: center; gap: 0.3rem; padding: 0.25rem 0.25rem 0.4rem 0 }
  .tile { grid-template: minmax(0, 1fr) auto / minmax(0, 1fr); gap: 0; padding: 0.3rem 0 0.1rem; border-radius: 0.6rem; font-size: 0.62rem; letter-spacing: -0.02em }
  .tile .portrait, .tile.back svg { height: 100% }
  .tile .bead { top: 1px; left: 1px; width: 0.9rem; height: 0.9rem }
  .tile .new { top: -1px; right: 2px }

  .quest footer { flex-wrap: wrap; gap: 0.4rem }
  .errand button { height: auto; padding-block: 0.3rem; white-space: normal }
  .rebus .portrait { width: 3.5rem; height: 3.5rem }
  .notebook { padding-inline: 0.75rem }

  /* A find is announced over the title. */
  .toasts { --toasts-inset: 0 auto auto 0 }
  .toast[data-kind="success"] { position: fixed; inset: 0 auto auto 0; height: var(--header-height); margin: 0; padding-block: 0; font-size: 1rem }

  /* A strip above the stage would shrink the hand's numbers, so warnings and Stet's own notices keep
     to the card's side. */
  .toasts:has([data-kind="warning"]) { --toasts-inset: 0 0.5rem auto calc(100% - var(--page-width) + 0.5rem) }
  .game:has(.toast[data-kind="warning"]) .quest { margin-top: var(--warning-height) }
  #notices { inset: auto 0.5rem 0.5rem calc(100% - var(--page-width) + 0.5rem); width: auto }
  #notices p { display: block }
}
