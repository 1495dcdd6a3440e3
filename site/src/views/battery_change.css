.battery-change { display: flex; flex-flow: row wrap; align-items: center; gap: 0.5rem; width: 100%; }
label { display: flex; align-items: center; gap: 0.5rem; font-size: 0.85rem; }
input { width: auto; min-height: 0; padding-block: 0.2rem; font-size: 0.85rem; }
button { align-self: center; border: 1px solid var(--border); background: var(--card); }
.alert { flex-basis: 100%; }

@media print {
  .battery-change { display: none; }
}
