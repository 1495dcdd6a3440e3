.sensor-card { display: grid; gap: 0.5rem; padding: 0.8rem 0.9rem; border: 1px solid var(--ring); border-radius: 0.7rem; }
header { flex-wrap: wrap; }
h3 { margin: 0; font-size: 1.05rem; }
.buttons { display: flex; gap: 0.5rem; }
dl { display: grid; grid-template-columns: max-content 1fr; gap: 0.2rem 0.8rem; margin: 0; }
dt, dd { margin: 0; font-size: 0.85rem; }
dt { color: var(--muted-foreground); }
