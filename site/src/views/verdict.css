.verdict {
  display: flex;
  align-items: center;
  gap: 1rem 1.75rem;
  padding: 1.1rem 1.75rem;
  border-radius: 1rem;
  color: #f3f7ec;
  /* The pale lines are a greenhouse's glazing bars. */
  background:
    repeating-linear-gradient(115deg, transparent 0 118px, #ffffff0f 118px 120px),
    linear-gradient(100deg, #1d4230, #2c5e3f);
}

.urgent { background: linear-gradient(100deg, #6d2a18, #8d3e1f); }
h2 { margin: 0 0 0.25rem; font-size: 1.55rem; color: inherit; }
p { margin: 0; }
b { font-weight: 600; color: #ffdf9b; }
.countdown { flex: none; font-size: 0.85rem; text-align: center; }
.countdown strong { display: block; font: 600 2.9rem/1.1 var(--font-heading); color: #ffdf9b; }

@media (max-width: 40rem) {
  .verdict { flex-direction: column; align-items: start; gap: 0.4rem; padding: 1rem 1.2rem; }
  .countdown strong { display: inline; }
  h2 { font-size: 1.3rem; }
}
