.boarding { fill: #6b4b32; }
.rafters { stroke: #a2784c; stroke-width: 8; stroke-linecap: butt; }
.gable { fill: #a88055; }
.tiles { fill: url(#tiles); stroke: #3f5063; }
.ridge { fill: none; stroke: #35434f; stroke-width: 9; }
.verge { fill: none; stroke: #35434f; stroke-width: 6; }
.stack { fill: url(#bricks); }
.coping { fill: #d9cdb8; }
.pot { fill: #d2783f; }
