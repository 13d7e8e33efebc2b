header { display: flex; flex-wrap: wrap; align-items: center; gap: 0.3rem 1.5rem }
h1 { margin: 0; font-size: 1.6rem; color: var(--gold) }
nav, .extras { display: flex; gap: 0.2rem }
nav button[aria-pressed="true"] { background: var(--portrait); color: var(--foreground) }
.extras { margin-inline-start: auto }

.stars span { color: #8d85a8 }
.stars .earned { color: #e8a92e }

@media (width <= 76rem) {
  .extras span { position: absolute; overflow: hidden; width: 1px; height: 1px; clip-path: inset(50%) }
}

@media (width <= 56rem) {
  header { column-gap: 0 }
  h1 { font-size: 1.4rem }
  nav { order: 1; flex-wrap: wrap; width: 100% }
  nav button { flex: 1; flex-direction: column; gap: 0; height: auto; padding: 0.25rem; font-size: min(0.85rem, 3.75vw) }
}
