/* The margins keep Show the sky from making its row any taller when it appears. */
button { flex: none; height: 2rem; min-height: 0; margin-block: -1rem; padding: 0 0.5rem; outline-offset: -2px }
button[aria-pressed="true"] { background: var(--gold); color: var(--ink) }
