.stage { min-height: 0; overflow: auto hidden; border-radius: 10px; background: var(--mortar) }
svg { display: block; width: 100%; height: 100%; user-select: none; outline-offset: -2px }
svg.usable { cursor: pointer }

/* A finger drags a torch on a wide screen, and scrolls on a narrow one. */
@media (width > 56rem) {
  svg { touch-action: none }
}

@media (width <= 56rem) {
  svg { height: auto; touch-action: manipulation }
}

@media (width <= 44rem) {
  svg { min-width: var(--least-width) }
}

.cursor { fill: none; stroke: white; stroke-width: 2.5; stroke-linecap: round; opacity: 0.3 }
.usable .cursor, :focus-visible .cursor { opacity: 0.95 }
