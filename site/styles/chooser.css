/* The dialog for changing mazes. Its rows scroll, so that the field stays in sight. */
.chooser { width: 32rem; background: var(--paper) }
.chooser header { display: flex; align-items: center; justify-content: space-between }
.chooser form { display: grid; grid-template: auto minmax(1lh, auto) / minmax(0, 1fr) auto; gap: 0.25rem 0.5rem; margin-block: 0.5rem 0 }
.chooser form button { align-self: end }
.chooser form p { grid-column: span 2; margin: 0; color: #9c1c16 }
.chooser ul { max-height: 45dvh; margin: 0 -0.25rem; padding: 0.25rem; overflow-y: auto; list-style: none }
.chooser li + li { margin-top: 0.3rem }
.chooser li button { width: 100%; padding: 0.5rem 0.6rem; border: 2px solid #e6d9bd; border-radius: 0.5rem; text-align: start; white-space: normal; cursor: pointer }
.chooser li button:hover { background: #fffdf7 }
.chooser li button[aria-current="true"] { border-color: var(--ink); background: var(--gold); font-weight: 600 }
