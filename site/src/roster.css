.roster { display: grid; gap: 0.5rem; margin: 0; padding: 0; list-style: none }

li {
  display: grid;
  grid-template-columns: 3.2rem 1fr;
  align-items: center;
  gap: 0.3rem 0.6rem;
  margin: 0;
  padding: 0.5rem 0.7rem;
  border: 1px solid transparent;
  border-radius: 10px;
  background: var(--panel);
}

.ahead li { border-style: dashed; background: #1b2540 }
.ahead li:not(.due) { border-color: var(--ahead) }
li.due { border-color: var(--gold) }
li > svg:first-child { border-radius: 50%; background: var(--portrait) }
h3 { margin: 0; font: 600 1.1rem var(--font-heading) }
p { margin: 0; font-size: 0.93rem; line-height: 1.35; color: var(--muted-foreground) }
.due p { color: var(--foreground) }
.due .prospect { color: var(--shut); font-weight: 600 }
.due .prospect.open { color: var(--open) }

.calendar { grid-column: 1 / -1; width: 100%; height: 0.75rem }
.season { fill: var(--portrait) }
.today { fill: var(--foreground) }
.errand.waiting { fill: #8b83a6 }
.errand.walked { fill: #6fc743 }
.errand.missed { fill: #e5383b }

/* Here the whole page scrolls, so a card that changed its height could shift the picture. */
@media (width <= 56rem) {
  li > div { align-content: center; height: 4rem }
  p { font-size: min(0.93rem, 3.8vw); white-space: nowrap }
}
