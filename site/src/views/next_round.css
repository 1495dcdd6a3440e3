.next-round { display: flex; flex-wrap: wrap; align-items: center; justify-content: space-between; gap: 0.5rem; padding: 0.7rem 0.9rem; border-radius: 0.7rem; background: var(--selected); }
.ticks { display: flex; flex-wrap: wrap; gap: 0.3rem 1rem; width: 100%; }
b { font-weight: 600; }

@media print {
  .ticks { display: none; }
}
