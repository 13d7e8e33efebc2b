@import "stet/look";

@palette { color: #8fcf4f; gray: cool }

:root {
  --font-heading: "Iowan Old Style", "Palatino Linotype", Palatino, Georgia, serif;

  --gold: #f2c879;
  --open: #8fe8ff;
  --shut: #ff8f80;
  --ahead: #a9c8ff;
  --panel: #221d31;
  --portrait: #3d3654;

  /* The picture's colors, by torchlight. */
  --ink: #17121f;
  --stone: #4b4560;
  --mortar: #353047;
  --wall: #1d1929;
  --joints: #282337;
  --room-edge: #6d6588;
  --sky-top: #3a3a6e;
  --sky-bottom: #e9a178;
  --far-hills: #7d5f80;
  --near-hills: #3f3c5c;
  --cloud: #f7c9b033;
  --turf: #4d7c3a;
  --nameplate: #e9dcc0;
  --nameplate-edge: #353047;
  --glow: 1;
}

