/* In dark mode, the work goes on by moonlight. */
.scenery, .earth, .turf, .subsoil { stroke: none; }
.sun { fill: light-dark(#ffe9a3, #f2efdc); }
.cloud { fill: light-dark(#ffffffd9, #ffffff1f); animation: drift 40s ease-in-out infinite alternate; }
.far-hills { fill: light-dark(#bdd8c4, #33485a); }
.hills { fill: light-dark(#a3c897, #2f4a47); }
.grass { fill: light-dark(#8dba70, #35553c); }
.trunk { fill: light-dark(#7c5a3a, #2f261f); }
.leaves { fill: light-dark(#67a064, #24402f); }
.earth { fill: light-dark(#a98a63, #6a553e); }
.turf { fill: light-dark(#6d9c55, #28422e); }
.subsoil { fill: light-dark(#6b4a30, #33241a); }

@keyframes drift { to { translate: 70px 0; } }
