.commentary { display: grid; align-content: start; gap: 0.4rem; min-height: 3rem; }

p { margin: 0; padding-left: 0.7rem; border-left: 3px solid var(--border); }
.harm { border-color: var(--destructive); color: var(--destructive); }
#forecast, #refusal { font-style: italic; }

@media (max-width: 860px) {
  p { font-size: 0.8rem; line-height: 1.2; }
}

/* On a small screen, its place may be below the fold. */
#refusal {
  position: sticky;
  bottom: 0.5rem;
  padding: 0.45rem 0.6rem;
  border: 0;
  border-radius: 10px;
  background: color-mix(in srgb, var(--destructive) 18%, var(--paper));
  pointer-events: none;
}

.hint {
  display: flex;
  align-items: center;
  gap: 0.5rem;
  padding: 0.45rem 0.6rem;
  border-radius: 10px;
  background: var(--warning-soft);
}
.hint span { flex: 1; }
