.player { display: grid; grid-template-columns: 6.5rem 1.3fr 1fr 1fr 1fr; align-items: center; gap: 0.4rem 1.2rem; }
dl { display: contents; }
dt { color: var(--muted-foreground); font-size: 0.75rem; font-weight: 400; }
dd { margin: 0; font-size: 1.15rem; font-weight: 600; font-variant-numeric: tabular-nums; }
input { grid-column: 1 / -1; width: 100%; margin: 0; }

@media (max-width: 40rem) {
  .player { grid-template-columns: repeat(3, 1fr); column-gap: 0.7rem; }
  .when { grid-column: span 2; }
}
