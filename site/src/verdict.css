.verdict {
  padding: 0.8rem 1rem 1rem;
  border: 2px solid #e2b54b;
  border-radius: 14px;
  background: var(--card);
  animation: arrive 350ms ease-out;
}

header { display: flex; align-items: center; justify-content: space-between; font-size: 1.5rem; }
h3 { margin: 0; font-size: inherit; }
p { margin: 0.3rem 0 0.7rem; }
footer { display: flex; gap: 0.5rem; }

@keyframes arrive { from { opacity: 0; translate: 0 12px; } }
