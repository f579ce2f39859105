.plaster { fill: var(--paint); }
.stripes { fill: url(#stripes); stroke: none; }
.bricks { fill: url(#bricks); }
.trim { fill: #fff8ea; }
.sill { fill: #6f4a2c; }
.glass { fill: var(--sky-high); }
.bars { stroke: #fff8ea; stroke-width: 3; }
.curtain { fill: var(--accent-paint); stroke-width: 1; }
.picture { fill: #e8f1f4; stroke: #b98a2f; stroke-width: 4; }
.painting { fill: #6d9a62; stroke: none; }

.shade { fill: none; stroke: none; }
.deep .shade { fill: #2a1a3024; }

.crack { fill: #26140f; stroke: #d6301a; stroke-width: 1.5; animation: split 260ms ease-out; }
.branch { fill: none; stroke: #26140f; stroke-width: 2; }

@keyframes split { from { opacity: 0; stroke-width: 16; } }
