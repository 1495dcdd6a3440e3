.panel .headings { display: flex; justify-content: space-between; margin-bottom: -0.6rem; padding-bottom: 0.2rem; border-bottom: 1px solid var(--border); }
.outline { max-height: 70vh; margin-inline: -0.5rem; border: 0; background: none; }
.outline :global([role="treeitem"]) { height: 2.5rem; }
.sensor, .home { display: flex; flex: 1; align-items: center; gap: 0.55rem; min-width: 0; padding-block: 0.2rem; line-height: 1.25; }
b { font-weight: 600; }
small { color: var(--muted-foreground); font-size: 0.75rem; }

.who, .fate { display: grid; min-width: 0; }
.who > *, .fate > * { overflow: hidden; text-overflow: ellipsis; white-space: nowrap; }
.who { flex: 1; }
.fate { flex: none; max-width: 7.5rem; text-align: end; font-size: 0.82rem; }
.first span { color: var(--destructive); font-weight: 600; }
.is-flat .who small { color: var(--destructive); font-weight: 600; }
.is-cut_off b, .is-off b, .is-off .fate { color: var(--muted-foreground); font-weight: 400; }

.battery { position: relative; flex: none; display: flex; width: 1.5rem; height: 0.85rem; padding: 1px; border: 1.5px solid var(--state); border-radius: 3px; }
.battery span { background: var(--state); border-radius: 1px; }
.battery::after { content: ""; position: absolute; inset: 25% -4px 25% auto; width: 2px; background: var(--state); }
