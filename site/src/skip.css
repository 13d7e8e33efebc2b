.shield { position: fixed; z-index: 100 }

/* The next evening may begin while the shield is still up. */
button { z-index: 101; flex: none; min-height: 2.6rem; margin-inline-start: auto; font-size: var(--font-size) }
