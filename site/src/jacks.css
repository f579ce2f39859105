.footing { --soil: #c9c2b2; --tag: #fffaf0; --ink: #3a2c22; cursor: pointer; }
.footing.clay { --soil: #cf8a4e; --tag: #f3c9a0; }
.footing.peat { --soil: #432a1b; --tag: #5b3a26; --ink: #fff3e2; }
.footing.overloaded { --tag: #c0301c; --ink: white; }

.reach { fill: transparent; stroke: none; }
.soil { fill: var(--soil); stroke: #00000030; stroke-width: 2; transition: stroke 120ms; }
.mud { fill: var(--soil); stroke: #00000055; }
.post { fill: #b98a55; }
.crib { fill: #f0bd72; }
.ram { stroke: #dfe5ea; stroke-width: 11; stroke-linecap: butt; }
.notches { stroke: #55616c; stroke-width: 11; stroke-linecap: butt; }
.cap, .pad { fill: #5c6670; }
.body { fill: #d6452b; transition: fill 120ms; }
.handle { stroke: light-dark(#2f3940, #aeb8c0); stroke-width: 5; transform-origin: 15px -12px; }
.handle.stroking { animation: stroke 320ms ease-in-out; }
.tag { fill: var(--tag); stroke-width: 1; }

text { stroke: none; font-weight: 700; text-anchor: middle; }
.name { fill: white; font-size: 16px; }
.load { fill: var(--ink); font-size: 14px; }

.aimed .body { fill: #ff6a45; }
.aimed .soil { stroke: white; }

.overloaded .pump { animation: shudder 70ms infinite alternate; }
.advised .soil { stroke: #ffe08a; stroke-width: 6; }

@keyframes stroke { 45% { rotate: 52deg; } }
@keyframes shudder { from { translate: -1.5px 0; } to { translate: 1.5px 0; } }
