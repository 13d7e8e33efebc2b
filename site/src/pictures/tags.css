.knot :is(circle, path) { fill: #f6e3b4; stroke: var(--ink) }
.knot.frayed path { fill: #ffa64d }
.knot text { font: 700 18px system-ui, sans-serif; text-anchor: middle; dominant-baseline: central; fill: var(--ink) }
