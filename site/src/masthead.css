header { display: flex; flex-wrap: wrap; align-items: center; gap: 0.3rem 1.5rem }
h1 { margin: 0; font-size: 1.6rem; color: var(--gold) }
nav, .extras { display: flex; gap: 0.2rem }
nav button[aria-pressed="true"] { background: var(--portrait); color: var(--foreground) }
.extras { margin-inline-start: auto }

.stars span { color: #80789a66 }
.stars .earned { color: #e8a92e }
