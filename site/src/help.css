.help { width: min(46rem, 100vw - 2rem); max-width: none; background: var(--panel) }
h2 { margin: 0; font: 700 1.7rem var(--font-heading); outline: none }
h3 { margin: 0; font: 700 1.2rem var(--font-heading); color: var(--gold) }
b { font: 700 1.2rem var(--font-heading); color: var(--gold) }
p { margin: 0.3rem 0; color: var(--foreground) }
svg { display: block; width: 100%; margin-block: 0.6rem; border-radius: 10px; background: var(--wall) }
text { font: italic 14px var(--font-heading); text-anchor: middle; fill: var(--nameplate) }
.topics { display: grid; grid-template-columns: repeat(auto-fit, minmax(16rem, 1fr)); gap: 0.6rem 1.5rem }
details { margin-block: 0.6rem }
