/* Held sideways, the hand has the height, with the trail and the buttons in columns beside it. */
@media (width >= 35.5rem) and (height < 34rem), (35.5rem <= width < 50rem) and (height < 44rem) and (orientation: landscape) {
  /* The card and the header leave room for those columns and a stage of 288 pixels. */
  :root { --page-width: min(20rem, 100% - 23rem); --header-height: clamp(2rem, 100dvh - 18rem, 2.75rem) }
  .game { grid-template: "world quest" auto "world notebook" 1fr / minmax(0, 1fr) var(--page-width) }
  .world {
    position: sticky;
    grid-template:
      "header header fingers" var(--header-height)
      "trail stage fingers" minmax(0, 1fr)
      / 1.75rem minmax(0, 1fr) clamp(3.25rem, 100% - 22rem, 4.5rem);
    height: 100dvh;
    min-height: 0;
  }
  .world > header { padding-block: 0 }
  .world > header button { height: 100%; min-height: 0 }
  .first-hint { grid-column-start: trail; margin-inline: 0.4rem }

  /* The trail's seven hands share what its numbers leave of the height. */
  .trail { --step: min(1.75rem, (100cqh - 7.25rem) / 7); container-type: size; grid-area: trail; place-self: stretch; width: auto; margin: 0 -0.15rem 0 0.15rem }
  .trail ol, .trail li { flex-flow: column; gap: 1px }
  .trail .gap { padding: 0 }

  .fingers { grid-template: repeat(6, minmax(0, 5rem)) / minmax(0, 1fr); align-content: center; gap: 0.3rem; padding: 0.25rem 0.25rem 0.4rem 0 }
  .tile { grid-template: minmax(0, 1fr) auto / minmax(0, 1fr); gap: 0; padding: 0.3rem 0 0.1rem; border-radius: 0.6rem }
  .tile .portrait, .tile.back svg { height: 100% }
  .tile .bead { top: 1px; left: 1px; width: 0.9rem; height: 0.9rem }
  .tile .new { top: -1px; right: 2px; font-size: 0.6rem }
  .quest footer { flex-wrap: wrap; gap: 0.4rem }
  .errand button { height: auto; padding-block: 0.3rem; white-space: normal }

  /* A find is announced over the title, and notices keep to the card's side. */
  .toast[data-kind="success"] { position: fixed; inset: 0 auto auto 0; height: var(--header-height); margin: 0; padding-block: 0; font-size: 1rem }
  .toasts:has([data-kind="warning"]) { --toasts-inset: 0 0.5rem auto calc(100% - var(--page-width) + 0.5rem) }
  .game:has(.toast[data-kind="warning"]) .world { padding-top: 0 }
  .game:has(.toast[data-kind="warning"]) .quest { margin-top: 5.5rem }
  #notices { inset: auto 0.5rem 0.5rem calc(100% - var(--page-width) + 0.5rem); width: auto }
  #notices p { display: block }
}

/* Where the browser's bars leave less than 320 pixels, a small phone keeps the hand's size, and scrolls. */
@media (35.5rem <= width < 50rem) and (height < 20rem) {
  .world { min-height: 20rem }
}

/* There's no room for the map beside the hand, so it goes below, and the card is one column. */
@media (35.5rem <= width < 41rem) and (orientation: landscape) {
  .game { grid-template-areas: "world quest" "notebook notebook" }
  .world { position: relative }
  .quest { align-self: start; margin-inline: 0.5rem; padding-inline: 0.5rem }
  .game:has(.toast[data-kind="warning"]) .quest { margin-top: 7.25rem }
  .errand > * { grid-column: span 2 }
}
