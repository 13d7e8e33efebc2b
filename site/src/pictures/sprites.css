.sprite { stroke: var(--ink); stroke-width: 1.5; stroke-linejoin: round; stroke-linecap: round }
.eyes { stroke-width: 3 }
.bones { fill: none; stroke: #f3ecd9; stroke-width: 2.6 }
