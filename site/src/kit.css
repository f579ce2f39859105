.kit { display: flex; align-items: center; justify-content: space-between; gap: 0.3rem; }

.segmented { flex: none; }
button { gap: 0.2rem; min-height: 2.4rem; padding-inline: 0.45rem; touch-action: manipulation; }
button[aria-pressed="true"] { color: var(--primary-foreground); background: var(--primary); }

p { margin: 0; font-size: 0.8rem; font-weight: 700; line-height: 1.2; text-align: right; }
small { display: block; color: var(--muted-foreground); font-size: 0.75rem; font-weight: 400; }
