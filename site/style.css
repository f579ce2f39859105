@import "stet/look";

@palette { color: #b5432a; gray: warm }

:root {
  --font-heading: "Iowan Old Style", "Palatino Linotype", Georgia, "Liberation Serif", serif;
}

@media (prefers-color-scheme: light) {
  :root {
    --paper: #f7f0e1;
    --secondary: #eadfc8;
    --accent: #e0d2b4;
    --border: #ddd0b6;
    --muted-foreground: #5c5146;
    --primary-text: #9a3018;
    --sky-high: #a9d6ee;
    --sky-low: #f4f3dc;
  }
}

@media (prefers-color-scheme: dark) {
  :root {
    --paper: #1f1b19;
    --secondary: #352e2a;
    --accent: #443b35;
    --border: #3d3530;
    --sky-high: #16203c;
    --sky-low: #44507a;
  }
}

.paint-sage { --paint: #b9d2a8; --accent-paint: #c8553d; }
.paint-rose { --paint: #efbfb6; --accent-paint: #3f7d78; }
.paint-sky { --paint: #b4d0e0; --accent-paint: #d99a2b; }
.paint-butter { --paint: #f3dc9a; --accent-paint: #3f6ea5; }
.paint-lilac { --paint: #d3c2e0; --accent-paint: #4f8a5b; }

body { background: var(--paper); }
h1, h2, h3 { font-family: var(--font-heading); }

.page {
  display: grid;
  grid-template-rows: auto 1fr;
  max-width: 1400px;
  min-height: 100dvh;
  margin: 0 auto;
  padding: 0 1.25rem 1.25rem;
}

.masthead { display: flex; align-items: center; gap: 0.25rem; padding: 0.7rem 0; }
.masthead h1 { margin: 0 auto 0 0; font-size: 1.6rem; line-height: 1.1; }
.leaning { display: inline-block; rotate: -5deg; color: var(--primary-text); font-style: italic; }

main {
  display: grid;
  grid-template: "scene job" auto "scene panel" 1fr / minmax(0, 1fr) 400px;
  gap: 0.75rem 1.5rem;
}

.job { grid-area: job; }
.job h2 { margin: 0 0 0.2rem; font-size: 1.5rem; }
.job p { margin: 0; color: var(--muted-foreground); }

.scene {
  grid-area: scene;
  position: sticky;
  top: 0.5rem;
  overflow: hidden;
  /* If this followed the panel's height, a long forecast would move the jack under the pointer. */
  height: clamp(420px, 100dvh - 4.75rem, 900px);
  border-radius: 14px;
  background: linear-gradient(var(--sky-high), var(--sky-low) 80%);
}

.panel {
  --room-for-plan: 100dvh - 430px;
  grid-area: panel;
  display: flex;
  flex-direction: column;
  gap: 0.75rem;
}
.panel.with-cart { --room-for-plan: 100dvh - 500px; }

.tally { display: flex; margin: 0; }
.tally div { flex: 1; text-align: center; }
.tally div + div { border-left: 1px solid var(--border); }
.tally dt { color: var(--muted-foreground); font-size: 0.75rem; }
.tally dd { margin: 0; font: 700 1.5rem / 1.1 var(--font-heading); font-variant-numeric: lining-nums; }
.tally .over dd { color: var(--destructive); }

.controls { display: flex; gap: 0.4rem; }
.controls button { flex: 1; padding-inline: 0.4rem; touch-action: manipulation; }

/* On a narrow screen, the plan goes under the house. */
@media (max-width: 860px) {
  .page { max-width: 620px; padding: 0 0.6rem 1rem; }
  .masthead { padding: 0.2rem 0; }
  .masthead h1 { font-size: 1.1rem; }
  main { grid-template: "job" auto "scene" auto "panel" 1fr / minmax(0, 1fr); gap: 0.375rem; }
  .job h2 { margin: 0; font-size: 1.2rem; }
  .job p { font-size: 0.85rem; line-height: 1.3; }
  .panel { --room-for-plan: 65svh - 300px; gap: 0.375rem; }
  .panel.with-cart { --room-for-plan: 70svh - 365px; }
  .tally div { display: flex; flex: auto; align-items: baseline; justify-content: center; gap: 0.3rem; }
  .tally dd { font-size: 1.2rem; }

  /* The scene gives way, so that at 390 by 800 the plan and a report of five lines fit under it. */
  .scene { position: relative; top: 0; height: clamp(220px, min(35svh, 100svh - 535px), 88vw); }
  .scene:has(+ .three-rows) { height: clamp(220px, min(35svh, 100svh - 560px), 88vw); }
  .scene:has(+ .with-cart) { height: clamp(190px, min(30svh, 100svh - 580px), 88vw); }
  .scene:has(+ .with-cart.three-rows) { height: clamp(180px, min(30svh, 100svh - 620px), 88vw); }
}

@media (prefers-reduced-motion: reduce) {
  * { animation: none !important; transition: none !important; }
}
