.shadow { fill: #00000033; stroke: none; }
.castor { fill: #e2b54b; }
.spoke { stroke-width: 1.5; }
.chock { fill: #ffd23f; stroke-width: 2; }

.in-play { cursor: pointer; }
.aimed { filter: drop-shadow(0 0 4px white); }
.advised { filter: drop-shadow(0 0 3px #ffe08a) drop-shadow(0 0 6px #ffe08a); }
