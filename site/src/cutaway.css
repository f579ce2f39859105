/* The scenery runs on past the viewBox, to fill whatever shape the scene has. */
.cutaway {
  position: absolute;
  inset: 0;
  width: 100%;
  height: 100%;
  stroke: #46301f;
  stroke-width: 1.5;
  stroke-linecap: round;
  stroke-linejoin: round;
  user-select: none;
  touch-action: manipulation;
  -webkit-tap-highlight-color: transparent;
}

.floor { fill: #dcae74; }
.boards { stroke: #b9854b; stroke-width: 1; }
