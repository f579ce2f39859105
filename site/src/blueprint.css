.blueprint {
  container-type: inline-size;
  border-radius: 14px;
  color: #eaf3ff;
  background:
    linear-gradient(#ffffff0d 1px, transparent 1px) 0 0 / 100% 16px,
    linear-gradient(90deg, #ffffff0d 1px, transparent 1px) 0 0 / 16px 100%,
    #1f4670;
  user-select: none;
}

/* Everything is sized in hundredths of a bay, so that any house fits the panel. */
.grid {
  --tallest-bay: clamp(var(--least-bay, 88px), (var(--room-for-plan)) / (var(--deep) + 0.8), 132px);
  --bay: min(100cqw / (var(--across) + 0.8), var(--tallest-bay));
  --unit: calc(var(--bay) / 100);
  position: relative;
  box-sizing: content-box;
  width: calc(var(--across) * var(--bay));
  height: calc(var(--deep) * var(--bay));
  margin: 0 auto;
  border: solid transparent;
  border-width: calc(42 * var(--unit)) 0 calc(39 * var(--unit));
  background: #ffffff0f padding-box;
  line-height: 1;
}

.jack, .crib, .wall, .piece {
  position: absolute;
  left: calc(var(--x) * var(--bay));
  top: calc(var(--y) * var(--bay));
}

/* The ring around a jack fills as its load nears what the soil can bear. */
.jack {
  --face: #f4f8fd;
  --ring: #7fd6a4;
  display: grid;
  place-content: center;
  gap: 0;
  width: calc(64 * var(--unit));
  height: calc(64 * var(--unit));
  min-height: 0;
  padding: 0;
  translate: -50% -50%;
  border: calc(4.5 * var(--unit)) solid transparent;
  border-radius: 50%;
  color: #16304d;
  background:
    linear-gradient(var(--face) 0 0) padding-box,
    conic-gradient(var(--ring) var(--burden), #122c49 0) border-box;
  line-height: 1;
  text-align: center;
  cursor: pointer;
  touch-action: manipulation;
  transition: scale 120ms;
}
.jack.clay { --face: #f3c9a0; --ring: #ffc04d; color: #452409; }
.jack.peat { --face: #5b3a26; --ring: #ffc04d; color: #fff3e2; }
.jack.overloaded { --face: #c0301c; --ring: #ff9b8a; color: white; }
.jack[aria-disabled="true"] { opacity: 1; cursor: default; }
.jack.aimed { scale: 1.06; }
.jack.advised, .piece.advised { animation: beckon 900ms infinite alternate; box-shadow: 0 0 0 8px #ffe08a; }
.jack:active { scale: 0.95; }
.jack:focus-visible, .piece:focus-visible { outline: 3px solid white; outline-offset: 2px; }

.name { font-size: calc(10.5 * var(--unit)); font-weight: 600; opacity: 0.8; }
.height { font-size: calc(22 * var(--unit)); font-weight: 800; }
.load { font-size: calc(11.5 * var(--unit)); font-weight: 700; }

/* What a click on the jack will do. */
.tool { position: absolute; left: calc(3 * var(--unit)); top: 50%; translate: 0 -50%; opacity: 0.8; }
.tool :global(svg) { display: block; width: calc(14 * var(--unit)); height: calc(14 * var(--unit)); stroke-width: 3; }

.crib {
  width: calc(68 * var(--unit));
  height: calc(68 * var(--unit));
  translate: -50% -50%;
  border-radius: 3px;
  background: repeating-linear-gradient(#e0a85c 0 11%, #6b4123 0 14.8%);
}

.change {
  position: absolute;
  left: 50%;
  top: calc(-13 * var(--unit));
  translate: -50% 0;
  padding: calc(2 * var(--unit)) calc(5 * var(--unit));
  border-radius: 1em;
  color: #10283f;
  background: #a9e6ff;
  font-size: calc(11 * var(--unit));
  font-weight: 800;
  white-space: nowrap;
  pointer-events: none;
}
.change.gain { background: #ffe08a; }
.change.sinks { background: #d6301a; color: white; }

.wall {
  --line: #b9d3f0;
  display: grid;
  place-content: center;
  width: var(--bay);
  height: 3px;
  translate: 0 -50%;
  background: var(--line);
}
.wall.deep { width: 3px; height: var(--bay); translate: -50% 0; }
.wall.at-limit { --line: #ffc04d; }
.wall.cracked, .wall.doomed { --line: #ff8571; }
.doomed .limit { animation: tremble 160ms infinite alternate; }

.limit {
  padding: calc(2 * var(--unit)) calc(3 * var(--unit));
  border: 1.5px solid var(--line);
  border-radius: 6px;
  background: #1f4670;
  font-size: calc(12 * var(--unit));
  font-weight: 700;
}
.at-limit .limit, .doomed .limit, .cracked .limit { background: var(--line); color: #2c1a00; }
.limit :global(svg) { display: block; width: 1.1em; height: 1.1em; fill: currentColor; }

.piece {
  display: grid;
  justify-items: center;
  translate: -50% -50%;
  color: #ffe9a8;
  font-size: calc(11 * var(--unit));
  font-weight: 700;
  white-space: nowrap;
  transition: left 450ms ease-in-out, top 450ms ease-in-out;
}
.piece :global(svg) { width: 1.8em; height: 1.8em; }

button.piece {
  gap: 0;
  min-height: 0;
  padding: calc(1.5 * var(--unit));
  border: 1.5px dashed currentColor;
  border-radius: 6px;
  background: #1f4670;
  line-height: 1;
  cursor: pointer;
  touch-action: manipulation;
}
button.piece[aria-disabled="true"] { opacity: 1; border-color: transparent; cursor: default; }
button.piece.aimed { color: white; }
button.piece.chocked { border: 1.5px solid #ffd23f; color: #2c1a00; background: #ffd23f; }

/* The mark is small, so a finger can land a little way off. */
button.piece::before { content: ""; position: absolute; inset: calc(50% - 22px); }

/* A wedge on each side. */
.chocked::after {
  content: "";
  position: absolute;
  inset: 50% calc(-11 * var(--unit)) -1.5px;
  z-index: -1;
  background: #ffd23f;
  clip-path: polygon(0 100%, 25% 0, 75% 0, 100% 100%);
}

.legend {
  display: flex;
  flex-wrap: wrap;
  justify-content: center;
  gap: 0 0.9rem;
  margin: 0;
  padding: 0 0.5rem 0.6rem;
  color: #b9d3f0;
  font-size: 0.75rem;
}
.legend:has(+ .legend) { padding-bottom: 0.1rem; text-align: center; }
.legend b { color: white; }

@media (max-width: 860px) {
  .grid { --least-bay: 84px; }
  .legend { padding-bottom: 0.3rem; }
}

/* Left to itself, a high-contrast theme paints clear borders, and drops backgrounds and shadows.
   So the plan takes the theme's colors by hand. They're few, so each state has a shape as well. */
@media (forced-colors: active) {
  .grid { forced-color-adjust: none; color: CanvasText; background: none; }

  .jack, .jack.clay, .jack.peat {
    --face: Canvas;
    color: CanvasText;
    background:
      linear-gradient(var(--face) 0 0) padding-box,
      conic-gradient(CanvasText var(--burden), Canvas 0) border-box;
    box-shadow: 0 0 0 1px CanvasText;
  }
  .jack.overloaded { --face: CanvasText; color: Canvas; }
  .jack.advised, .piece.advised {
    animation: none;
    box-shadow: 0 0 0 1px CanvasText, 0 0 0 3px Canvas, 0 0 0 8px Highlight;
  }
  .jack:focus-visible, .piece:focus-visible { outline: 3px dashed CanvasText; outline-offset: 1px; }
  .name, .tool { opacity: 1; }

  .crib { background: repeating-linear-gradient(CanvasText 0 11%, Canvas 0 14.8%); }

  .change, .change.gain { color: CanvasText; background: Canvas; box-shadow: 0 0 0 1px CanvasText; }
  .change.sinks { color: Canvas; background: CanvasText; box-shadow: 0 0 0 1px Canvas; }

  .wall, .wall.at-limit, .wall.cracked { --line: CanvasText; }
  .wall.doomed { --line: Highlight; }
  .wall.at-limit, .wall.doomed { height: 7px; }
  .wall.deep.at-limit, .wall.deep.doomed { width: 7px; height: var(--bay); }
  .wall.cracked { background: repeating-linear-gradient(45deg, CanvasText 0 3px, Canvas 0 6px); }
  .limit { background: Canvas; }
  .at-limit .limit, .cracked .limit { color: Canvas; }
  .doomed .limit {
    rotate: -9deg;
    color: HighlightText;
    box-shadow: 0 0 0 5px Canvas;
    outline: 3px dashed CanvasText;
    outline-offset: 2px;
  }
  .cracked .limit { border-radius: 50%; }

  .piece, button.piece, button.piece.aimed { color: CanvasText; background: Canvas; }
  button.piece.chocked { border-color: CanvasText; color: Canvas; background: CanvasText; }
  .chocked::after { background: CanvasText; }
}

@keyframes tremble { from { rotate: -9deg; } to { rotate: 9deg; } }
@keyframes beckon { from { box-shadow: 0 0 0 3px #ffe08a; } }
