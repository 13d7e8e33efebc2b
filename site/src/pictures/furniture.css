.furniture { stroke: var(--ink); stroke-width: 1.4; stroke-linejoin: round }

.nameplate {
  font: italic 600 15px var(--font-heading);
  text-anchor: middle;
  fill: var(--nameplate);
  stroke: var(--nameplate-edge);
  stroke-width: 5;
  stroke-linejoin: round;
  paint-order: stroke;
}
