/* The next evening may begin while stray_clicks.css's shield is still up. */
button { z-index: 101; flex: none; min-height: 2.6rem; margin-inline-start: auto; font-size: var(--font-size) }
