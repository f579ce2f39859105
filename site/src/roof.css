.boarding { fill: #6b4b32; }
.rafters { stroke: #a2784c; stroke-width: 8; stroke-linecap: butt; }
.gable { fill: #a88055; }
.tiles { fill: url(#tiles); stroke: #3f5063; }
.ridge { fill: none; stroke: #35434f; stroke-width: 9; }
.verge { fill: none; stroke: #35434f; stroke-width: 6; }
.stack { fill: url(#bricks); }
.coping { fill: #d9cdb8; }
.pot { fill: #d2783f; }

.smoke { fill: #fffffff0; stroke: none; transform-origin: 0 -54px; animation: rise 3s linear infinite; }

.housewarming { animation: appear 600ms ease-out; }
.string { fill: none; }
.flag { stroke-width: 1; }
.flag-0 { fill: #d6452b; }
.flag-1 { fill: #ffc83d; }
.flag-2 { fill: #3f8fc4; }
.cat { fill: #e08a3c; }
.eyes { stroke-width: 3; }
.tail {
  fill: none;
  stroke: #c9722a;
  stroke-width: 5;
  transform-origin: 10px -6px;
  animation: swish 1.4s ease-in-out infinite alternate;
}

@keyframes rise { to { translate: 70px -50px; scale: 2.4; opacity: 0; } }
@keyframes appear { from { opacity: 0; translate: 0 -20px; } }
@keyframes swish { to { rotate: 25deg; } }
