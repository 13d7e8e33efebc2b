.page {
  display: grid;
  grid-template-rows: auto minmax(0, 1fr);
  gap: 0.7rem;
  box-sizing: border-box;
  height: 100dvh;
  min-height: 34rem;
  padding: 0.7rem 1rem 1rem;
  background: #120f1a;
}

.workplace {
  display: grid;
  grid-template: minmax(0, 1fr) auto auto / minmax(0, 1fr) clamp(16rem, 22.5vw, 21rem);
  gap: 0.6rem 1rem;
}

aside { grid-area: 1 / 2 / -1; display: flex; flex-direction: column; min-height: 0 }

/* Only this scrolls, so that a scroll bar which comes with longer cards shifts no control. */
.residents { overflow-y: auto }
.day { display: flex; align-items: center; justify-content: space-between; padding-block: 0.15rem 0.35rem }
h2 { margin: 0; font: 600 1.5rem var(--font-heading) }
.news { margin: 0.8rem 0.2rem; font: italic 1.08rem / 1.35 var(--font-heading); color: var(--nameplate) }

/* It has room for two lines, so that the picture doesn't move under the pointer when it wraps. */
.caption { display: flex; align-items: center; gap: 0.5rem; height: 2.6em; font-size: 1.08rem }
.advice { margin: 0; line-height: 1.3 }
.advice.long { font-size: 0.9em; line-height: 1.15 }
.advice.refused { color: var(--shut) }

.touch-only { display: none; color: var(--gold) }

@media (hover: none) {
  .touch-only { display: inline }
}

@media (width <= 56rem) {
  .page { grid-template: auto 1fr / minmax(0, 1fr); height: auto; min-height: 100dvh; padding: 0.6rem }
  .workplace { grid-template: none / minmax(0, 1fr); align-content: start }
  .caption { height: 3.9em; font-size: 1rem }
  aside { display: contents }
  .day { order: -1; padding: 0 }
  .residents { order: 2 }
  h2 { font-size: 1.2rem }
}

@media (width <= 32rem) {
  .page { gap: 0.3rem; padding-top: 0.3rem }
  .workplace { gap: 0.35rem }
  .day { height: 2rem }
  .caption { font-size: 0.93rem }

  /* The evening's news has to fit beside Skip ahead. */
  .evening .advice { font-size: 0.85rem; line-height: 1.15 }
}
