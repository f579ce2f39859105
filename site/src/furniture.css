.shadow { fill: #00000033; stroke: none; }
.castor { fill: #e2b54b; }
.spoke { stroke-width: 1.5; }
