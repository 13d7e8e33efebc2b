.forecast { fill: none; stroke: #eaff6b; stroke-width: 2.5; stroke-linecap: round; opacity: 0.8 }
.forecast .dashes { stroke-dasharray: 4 6 }
.forecast.jams { stroke: #ff5d5d; stroke-width: 3.5; opacity: 1 }

.doomed { fill: none; stroke: #ff4d4d; stroke-linecap: round }
:global(.ahead) .doomed { opacity: 0.55 }
.waking { fill: #eaff6b44; stroke: #eaff6b; stroke-width: 3 }
.held { fill: none; stroke: #f59ac0; stroke-width: 3 }
.lifted { fill: none; stroke: white; stroke-width: 2; stroke-dasharray: 5 6 }
