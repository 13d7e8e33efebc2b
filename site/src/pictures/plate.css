.daylight {
  --stone: #b9a582;
  --mortar: #94805f;
  --wall: #efe2c2;
  --joints: #dfcfa8;
  --room-edge: #5a4730;
  --sky-top: #8cc4e0;
  --sky-bottom: #f6eed2;
  --far-hills: #b9d1b0;
  --near-hills: #86ad78;
  --turf: #5f9c42;
  --cloud: #ffffff;
  --nameplate: #3a2c1a;
  --nameplate-edge: #efe2c2;
  --glow: 0.6;

  display: block;
  width: 100%;
  height: 100%;
  overflow: visible;
}

.callout :is(path, circle) { fill: #fffaf0; stroke: #8c2f23; stroke-width: 2 }
.callout text { font: 700 18px var(--font-heading); text-anchor: middle; fill: #8c2f23 }

@media (prefers-reduced-motion: no-preference) {
  .camera { transition: scale 0.6s; animation: pull-back 2s ease-out }
}

@keyframes pull-back { from { scale: 1.7 } }
