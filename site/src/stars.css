.stars { display: inline-flex; color: #a79d8e; }
.stars :global(svg) { display: block; width: 1.15em; height: 1.15em; }
.earned { color: #c98a06; }
.earned :global(svg) { fill: #ffc83d; }
