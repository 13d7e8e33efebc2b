.flipped { scale: -1 1 }
.walking { animation: waddle 0.14s ease-in-out infinite alternate }

@keyframes waddle {
  from { transform: rotate(-6deg) }
  to { transform: translateY(-4px) rotate(6deg) }
}

.balloon { fill: #fff6df; stroke: var(--ink); stroke-width: 1.5 }
.bone { stroke: #b9a88a; stroke-width: 3.5; stroke-linecap: round }
.meat { fill: #b5522e }
.exclamation { stroke: #3f78c8; stroke-width: 3.5; stroke-linecap: round }

/* A trail runs at ankle height. */
.trail {
  fill: none;
  stroke-width: 4.5;
  stroke-linecap: round;
  stroke-linejoin: round;
  stroke-dasharray: 0 10;
  translate: 0 8px;
}

.trail.open { stroke: var(--open) }
.trail.shut { stroke: var(--shut); opacity: 0.8 }
.cross circle { fill: #e5383b; stroke: white; stroke-width: 1.5 }
.cross path { stroke: white; stroke-width: 2; stroke-linecap: round }
