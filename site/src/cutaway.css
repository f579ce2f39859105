/* The scenery runs on past the viewBox, to fill whatever shape the scene has. */
.cutaway {
  position: absolute;
  inset: 0;
  width: 100%;
  height: 100%;
  stroke: #46301f;
  stroke-width: 1.5;
  stroke-linecap: round;
  stroke-linejoin: round;
  user-select: none;
  touch-action: manipulation;
  -webkit-tap-highlight-color: transparent;
}

.sage { --paint: #b9d2a8; --accent-paint: #c8553d; }
.rose { --paint: #efbfb6; --accent-paint: #3f7d78; }
.sky { --paint: #b4d0e0; --accent-paint: #d99a2b; }
.butter { --paint: #f3dc9a; --accent-paint: #3f6ea5; }
.lilac { --paint: #d3c2e0; --accent-paint: #4f8a5b; }

.floor { fill: #dcae74; }
.boards { stroke: #b9854b; stroke-width: 1; }
