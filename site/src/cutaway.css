.cutaway {
  display: grid;
  grid-template: minmax(0, 1fr) auto / minmax(0, 1fr) 18rem;
  gap: 0.8rem 1.4rem;
  padding: 1rem;
  border-radius: 10px;
  background: #f4e9cd;
  color: #3a2c1a;
}

/* It takes no more of the window than the masthead leaves, even where that has two rows. */
.frame { width: 100%; min-height: 0; max-height: calc(100svh - 9rem); overflow: hidden; border: 5px double #5a4730 }
.timeline { display: flex; flex-wrap: wrap; align-items: center; gap: 0.5rem 1rem }
.timeline label { flex: 1 1 10rem; gap: 0; text-align: center }
.timeline input { width: 100% }
.moment { font: italic 1.1rem var(--font-heading) }
button:not(.primary) { border-color: #b9a582; background: #fffaf0; color: inherit }

aside { grid-area: 1 / 2 / -1; display: flex; flex-direction: column; gap: 1.1rem; overflow-y: auto }
hgroup { text-align: center }
hgroup p { margin: 0; font: italic 1.05rem var(--font-heading); color: inherit }
h2 { margin: 0.3rem 0 0; font: 700 1.9rem / 1.1 var(--font-heading); outline: none }
hgroup .rating { font-size: 2.6rem; font-style: normal }

dl { display: grid; grid-template-columns: 1fr auto; gap: 0.35rem; margin: 0 }
dt, dd { margin: 0; font-size: 1rem; color: inherit }
dd { font-weight: 700; text-align: end }

section { padding-top: 1rem; border-top: 1px solid #b9a582 }
h3 { margin: 0 0 0.5rem; font: 600 1.2rem var(--font-heading) }
ul { display: grid; gap: 0.4rem; margin: 0; padding: 0; list-style: none }
li { display: grid; grid-template-columns: 1.5rem 1fr; align-items: start; gap: 0.5rem; margin: 0 }

li b {
  border: 1.5px solid;
  border-radius: 50%;
  background: #fffaf0;
  font: 700 0.95rem / 1.35rem var(--font-heading);
  text-align: center;
  color: #8c2f23;
}

.onward { display: grid; gap: 0.4rem; margin-top: auto; padding: 3px }

@media (width <= 56rem) {
  .cutaway { grid-template: none / minmax(0, 1fr); padding: 0.6rem }
  .frame { aspect-ratio: 1 }
  .timeline button { flex: 1 }
  .timeline label { order: -1; flex-basis: 100% }
  aside { grid-area: auto }
}
