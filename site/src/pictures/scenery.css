.mortar { fill: var(--mortar) }
.block { fill: var(--stone) }
.block.pale { fill: color-mix(in oklab, var(--stone), white 4%) }
.block.deep { fill: color-mix(in oklab, var(--stone), black 9%) }
.wall { fill: var(--wall) }
.joints { fill: none; stroke: var(--joints) }
.room-edges { fill: none; stroke: var(--room-edge); stroke-width: 6; stroke-linejoin: round }

.sky-top { stop-color: var(--sky-top) }
.sky-bottom { stop-color: var(--sky-bottom) }
.cloud { fill: var(--cloud) }
.far-hills { fill: var(--far-hills) }
.near-hills { fill: var(--near-hills) }
.turf { stroke: var(--turf); stroke-width: 10 }
.tufts { stroke: var(--turf); stroke-width: 7; stroke-dasharray: 2 3 2 17 2 31 2 2 2 11 }

.ladder { fill: none; stroke: #a9793f; stroke-width: 3.5 }
.crack rect { fill: color-mix(in oklab, var(--stone), #9fc3e8 22%) }
.crack path { fill: none; stroke: #d8efff; stroke-width: 2; stroke-linejoin: round }
.hole path { fill: var(--stone); stroke: var(--room-edge); stroke-width: 2; stroke-linejoin: round }

.arch { fill: color-mix(in oklab, var(--stone), white 22%); stroke: var(--ink); stroke-width: 1.5 }
.planks { fill: #9a5f30; stroke: var(--ink); stroke-width: 1.5 }
.ironwork { fill: none; stroke: #472a17; stroke-width: 1.6; stroke-linecap: round }

.glow { opacity: var(--glow); filter: blur(9px) }
.glow.torch { fill: url(#torch-glow) }
.glow.lantern { fill: url(#lantern-glow) }
.glow.glimmer { fill: url(#glimmer-glow) }

.lamp path { fill: #ffd97a; stroke: var(--ink); stroke-width: 1.8; stroke-linejoin: round }
.lamp.out path { fill: #4a4458 }
.handle { fill: #8a5a2e; stroke: var(--ink) }
.cup { fill: #5d5a6b; stroke: var(--ink) }
.flame { fill: #ff8a2b }
.flame .core { fill: #ffe9a3 }
.smoke { fill: none; stroke: #cfc8dc; stroke-width: 2.5; stroke-linecap: round }

@media (prefers-reduced-motion: no-preference) {
  .flame { animation: flicker 0.9s steps(3) infinite alternate }
}

@keyframes flicker {
  from { transform: skewX(-7deg) scaleY(0.94) }
  to { transform: skewX(6deg) scaleY(1.1) }
}
