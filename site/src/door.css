.frame { fill: #fff8ea; }
.opening { fill: #ffe9a8; transition: fill 300ms; }
.opening.outdoors { fill: #d9efc0; }
.stuck .opening { fill: #26140f; }
.leaf { fill: var(--accent-paint); }
.panels { fill: #0000001c; stroke: #00000040; stroke-width: 1; }
.knob { fill: #f5cd5a; stroke-width: 1; }
.pinch { stroke: #d6301a; stroke-width: 3; }
