.stem { fill: none; stroke-linecap: round; transition: stroke-width 0.6s, stroke 0.6s }
.outlines .stem { stroke: #10240f }
.stems .stem { stroke: #6fc743 }
.stems .stem.thick { stroke: #6f8f35 }

.grain { fill: none; stroke: #3f5a1f; stroke-width: 2; stroke-linecap: round }
.pegs { stroke: #c9d07a; stroke-width: 3.5; stroke-linecap: round }
.leaf { fill: #55b23c; stroke: #17401a; stroke-width: 1.3; stroke-linejoin: round }
.leaf.dark { fill: #358f3c }
.tendril { fill: none; stroke: #9ade5e; stroke-width: 1.4; stroke-linecap: round }

/* A tied stem's leaves are folded flat, out of the way. */
.leaves { transition: scale 0.3s }
.tied .leaves { scale: 0.8 0.35 }
.twine { fill: none; stroke: #f6e3b4; stroke-width: 2.4; stroke-linecap: round }
.twine.frayed { stroke: #ffa64d; stroke-width: 2 }

.bud { fill: #f59ac0; stroke: #57163a; stroke-width: 1.4 }
.halo { fill: #eaff6b; opacity: 0.22 }
.shoot { fill: #eaff6b; stroke: #3d5210; stroke-width: 1.4 }
.feeler { fill: none; stroke: #eaff6b; stroke-width: 2; stroke-linecap: round }
.tied .halo, .tied .feeler { display: none }

/* Growth to come is washed out. A thick stem is still wide, bare and browner than a green one. */
.outlines .stem.pale { stroke: #4d5a58 }
.stems .stem.pale { stroke: #bcdcc0 }
.stems .stem.pale.thick { stroke: #bdbda0 }
.pale .grain { stroke: #8a8e76 }
.pale .pegs { stroke: #eceedb }
.pale .leaf { fill: #c4e2c6; fill-opacity: 0.6; stroke: #5f7a68 }
.pale .leaf.dark { fill: #a5c9b0 }
.pale :is(.tendril, .feeler) { stroke: #d5e8cf }
.pale .bud { fill: #f0d8e3; stroke: #8a6f7d }
.pale .halo { fill: #f6fadc }
.pale .shoot { fill: #f6fadc; stroke: #76805c }

.bean path { fill: #b0304a; stroke: #3a0d1a; stroke-width: 1.6 }
.bean .roots { fill: none; stroke: #c9b98a; stroke-width: 2.5; stroke-linecap: round }
.bean .shine { fill: none; stroke: #f2a9b4; stroke-width: 2; stroke-linecap: round }

.pod { fill: #a5dc5a; stroke: #17401a; stroke-width: 1.3 }
.flower { fill: #ee4035; stroke: #6b1410; stroke-width: 1.2 }
.pollen { fill: #ffe9a3 }

.clipping { fill: none; stroke: #6fc743; stroke-linecap: round; opacity: 0 }

/* A shoot gains two pieces a night, so the last one waits for the one before it. */
@media (prefers-reduced-motion: no-preference) {
  .stem { stroke-dasharray: 1 2; animation: lengthen 0.35s linear backwards }
  .clipping { animation: fall 0.7s ease-in }
  .stem.last { animation-delay: 0.35s }
  .leaves, .bud, .tip > * { animation: unfurl 0.4s 0.3s ease-out backwards }
  .pod, .flower, .pollen { animation: unfurl 0.4s 0.7s ease-out backwards }
  .last :is(.leaves, .bud, .tip > *) { animation-delay: 0.6s }
}

/* A later morning appears at once. Taking its animations off would replay them on the way back. */
:global(.ahead) :is(.stem, .leaves, .bud, .tip > *) {
  animation-duration: 0s !important;
  animation-delay: 0s !important;
  transition: none;
}

@keyframes lengthen { from { stroke-dashoffset: 1.5 } }
@keyframes fall { from { opacity: 1 } to { translate: 0 50px } }
@keyframes unfurl { from { transform: scale(0) } }
