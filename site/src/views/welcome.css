.example-notice { margin: 0 0.75rem 0 0; font-size: 0.85rem; }
.welcome { justify-items: center; gap: 1rem; padding-block: 5rem; text-align: center; }
.welcome h2 { font-size: 1.6rem; }
.welcome p { max-width: 30rem; color: var(--muted-foreground); }
.welcome :global(svg) { width: 3.5rem; height: 3.5rem; color: var(--primary-text); }

@media (max-width: 50rem) {
  .example-notice { order: 1; flex-basis: 100%; }
}
