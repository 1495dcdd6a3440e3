.picture { border-radius: 0.7rem; background: var(--ground); --ground: light-dark(#f3f7ec, #182017); }
.hint.legend { margin-top: -0.65rem; }
svg { display: block; width: 100%; max-height: 70vh; }
text { fill: var(--foreground); font-size: 10px; text-anchor: middle; }
.name { font-size: 12.5px; font-weight: 600; stroke: var(--ground); stroke-width: 4px; stroke-linejoin: round; paint-order: stroke; }

.stem { --stem: light-dark(#c4b496, #6b5d45); }
.stem.is-heard { --stem: light-dark(#6fa552, #548a42); }
.stem.broken { --stem: var(--destructive); }
.stalk, .sap, .preview { fill: none; stroke-linecap: round; }
.stalk { stroke: var(--stem); }
.broken .stalk { stroke-dasharray: 2 14; }
.leaf { fill: color-mix(in oklab, var(--stem) 22%, var(--card)); stroke: var(--stem); }
.sap { stroke: #f5ffd9; stroke-width: 2; stroke-dasharray: 0 12; }
.preview { stroke: var(--warning-mark); stroke-width: 4; stroke-dasharray: 7 8; }

.bud { cursor: pointer; }
.disc { fill: var(--card); }
.disc.selected { stroke: var(--foreground); stroke-width: 2; }
.track, .charge { fill: none; stroke: var(--state); stroke-width: 4; }
.track { opacity: 0.22; }
.charge { rotate: -90deg; }
.percent { font-weight: 600; font-size: 9.5px; }
.is-flat .track { fill: var(--state); opacity: 1; }
.is-flat .percent { fill: var(--card); font-size: 12px; }
.is-cut_off text, .is-off text { fill: var(--muted-foreground); font-weight: 400; }
.stem.is-off, .is-off .charge { opacity: 0.4; }
.is-off .percent { font-size: 12px; }

.walls { fill: #fbf3df; stroke: #8a6b4a; stroke-width: 1.5; }
.roof { fill: none; stroke: #b5563a; stroke-width: 6; stroke-linecap: round; stroke-linejoin: round; }
.openings { fill: #4c7d5a; }

/* On a phone the tree starts enlarged, so its frame is taller than the whole of it needs. */
@media (max-width: 40rem) {
  .picture { min-height: 22rem; }
}

@media (prefers-reduced-motion: no-preference) {
  .stalk { transition: stroke 0.4s, stroke-width 0.4s; }
  .sap { animation: flow 0.5s linear infinite; }
}

@keyframes flow { to { stroke-dashoffset: -12; } }
