ol { display: grid; gap: 0.6rem; margin: 0; padding: 0; list-style: none; }
ol:not(:has(li)) { display: none; }
.move { display: grid; grid-template-columns: auto 1fr auto; align-items: center; gap: 0.7rem; line-height: 1.3; }
.move strong { min-width: 4.6rem; padding: 0.4rem; border-radius: 0.5rem; text-align: center; font-size: 0.85rem; color: var(--success); background: var(--success-soft); }
.hint span { display: inline-block; }
b { font-weight: 600; }
.link { justify-self: start; }
