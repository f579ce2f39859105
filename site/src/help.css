.help { width: min(36rem, 100vw - 1.5rem); max-width: none; }

header { display: flex; align-items: center; justify-content: space-between; }
h2 { margin: 0; font-size: 1.4rem; }
h3 { margin: 0 0 0.3rem; font-size: 1.15rem; }
p { margin: 0; }

ul { display: grid; gap: 0.6rem; margin: 0.8rem 0; padding: 0; }
li { display: grid; grid-template-columns: 1.4rem 1fr; gap: 0.7rem; margin: 0; }
li :global(svg) { width: 1.4rem; height: 1.4rem; color: var(--primary-text); }

.help :global(dl) { margin: 0.6rem 0 0; }
