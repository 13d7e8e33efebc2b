.toolbar { display: flex; flex-wrap: wrap; align-items: center; gap: 0.6rem clamp(0.6rem, 5vw - 2.6rem, 1.5rem) }
button { min-height: 2.6rem }
.segmented button[aria-pressed="true"] { background: var(--gold); color: var(--ink) }
.primary { min-width: 8.6rem }
.turn { display: flex; gap: 0.2rem; margin-inline-start: auto }

.supply { display: flex; align-items: center; gap: 0.2rem; color: var(--muted-foreground) }
.supply span { margin-inline-end: 0.2rem }
.supply i { width: 14px; height: 14px; border: 2px solid var(--gold); border-radius: 50% }

/* Its border fills it too, since a high-contrast theme takes backgrounds away. */
.supply i.full { border-width: 7px; background: var(--gold) }
.supply i:not(.full) { opacity: 0.4 }

@media (width <= 56rem) {
  .toolbar { order: 1 }
}

/* The supplies are stacked beside Undo and End the day, which saves a row. */
@media (width <= 32rem) {
  .toolbar { display: grid; grid-template-columns: auto minmax(0, 1fr); gap: 0 0.4rem }
  .segmented, .turn { display: flex; width: 100% }
  .segmented { grid-column: 1 / -1; margin-bottom: 0.35rem }
  .turn { grid-area: 2 / 2 / 4 }
  .turn button { min-width: 0; padding-inline: 0.35rem }
  .segmented button, .primary { flex: 1 }
}
