.frame { position: relative; display: grid; grid-template: minmax(0, 1fr) / minmax(0, 1fr); min-height: 0; border-radius: 10px }
.frame.ahead { outline: 3px dashed var(--ahead) }

/* It lies over the bottom row, which is all stone. On a phone that row is thinner than the label,
   which can then cover the stems and knots on the bottom floor. */
.looking {
  position: absolute;
  inset: auto 50% -0.35rem auto;
  translate: 50%;
  margin: 0;
  padding: 0.05rem 0.9rem;
  border-radius: 1rem;
  background: var(--ahead);
  font: 700 1.1rem / 1.25 var(--font-heading);
  white-space: nowrap;
  color: var(--ink);
  pointer-events: none;
}

.stage { position: relative; min-height: 0; overflow: auto hidden; border-radius: 10px; background: var(--mortar) }
svg { display: block; width: 100%; height: 100%; user-select: none; outline-offset: -2px }
svg.usable { cursor: pointer; -webkit-tap-highlight-color: transparent }

/* A finger drags a torch on a wide screen, and scrolls on a narrow one. */
@media (width > 56rem) {
  svg { touch-action: none }
}

@media (width <= 56rem) {
  svg { height: auto; touch-action: manipulation }
}

@media (width <= 44rem) {
  svg { min-width: var(--least-width) }
}

/* On a phone it takes no more than the masthead, the advice and the controls leave. */
@media (width <= 32rem) {
  svg { max-height: max(100svh - 23.5rem, 18rem) }
}

/* The arrows stick to the frame's edges, and each is clipped away at its own end of the picture. */
.edges {
  display: none;
  position: absolute;
  inset: 0;
  justify-content: space-between;
  min-width: var(--least-width);
  clip-path: inset(0 1.6rem);
  pointer-events: none;
}

.more { position: sticky; display: grid; place-items: center; width: 1.6rem; font-size: 1.3rem; color: white }
.more.left { left: 0; background: linear-gradient(to left, #0000, #000a) }
.more.right { right: 0; background: linear-gradient(to right, #0000, #000a) }

@media (width <= 44rem) {
  .edges { display: flex }
}

.cursor { fill: none; stroke: white; stroke-width: 2.5; stroke-linecap: round; opacity: 0.3 }
.usable .cursor, :focus-visible .cursor { opacity: 0.95 }
