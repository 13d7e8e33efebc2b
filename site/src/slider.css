/* No size here depends on the words, so that the slider never moves under a finger. */
.look-ahead { display: grid; grid-template: 2rem 2.8rem / auto minmax(0, 1fr) 3.2rem; align-items: center; gap: 0 0.6rem }
label { font-size: 0.95rem }
input { width: 100%; height: 2rem; min-height: 0; margin: 0 }
.reading { font-size: 0.95rem; text-align: end; white-space: nowrap; color: var(--muted-foreground) }
p { grid-column: 1 / -1; align-self: start; margin: 0; font-size: 0.95rem; line-height: 1.3 }
.tally, .later .reading { font-weight: 600; color: var(--ahead) }

@media (width <= 56rem) {
  .look-ahead { grid-template-rows: 2rem 1.25rem }
  p { font-size: min(0.95rem, 3.5vw); white-space: nowrap }
}
