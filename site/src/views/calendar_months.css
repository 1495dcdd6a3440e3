.year { display: grid; grid-template-columns: repeat(auto-fill, minmax(12.5rem, 1fr)); gap: 0.6rem; }
.month { padding: 0.6rem; border: 1px solid var(--border); border-radius: 0.7rem; break-inside: avoid; }
h3 { margin: 0 0 0.4rem; font-size: 1rem; }
small { color: var(--muted-foreground); white-space: nowrap; }

.days { display: grid; grid-template: repeat(7, 1.35rem) / repeat(7, 1fr); place-items: center; font-size: 0.72rem; color: var(--muted-foreground); }
.days small { font-size: 0.62rem; }
.days span { width: 1.35rem; border-radius: 50%; line-height: 1.35rem; text-align: center; }
.today { outline: 1px solid var(--foreground); }
.days .away { width: 100%; border-radius: 0; background: color-mix(in oklab, var(--warning-mark) 22%, transparent); text-decoration: line-through; print-color-adjust: exact; }
.due { color: var(--primary-foreground); background: var(--primary); font-weight: 700; print-color-adjust: exact; }

.round { display: grid; grid-template-columns: auto 1fr; gap: 0.4rem; margin-top: 0.3rem; padding-top: 0.3rem; border-top: 1px solid var(--border); font-size: 0.78rem; }
.round time { font-weight: 600; color: var(--primary-text); white-space: nowrap; }
.round ul { margin: 0; padding: 0; list-style: none; }
.round small { font-size: 0.68rem; }

@media print {
  /* A month that runs on to another sheet has its name there too, as a table has its heading. */
  .month { display: table; table-layout: fixed; width: 100%; }
  h3 { display: table-header-group; break-inside: avoid; }
  .days { margin-top: 0.4rem; }
  .round { line-height: 1.25; break-inside: avoid; }
}
