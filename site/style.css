@import "stet/look";

@palette { color: #2f7246; gray: warm }

:root {
  --radius: 0.55rem;
  --font-heading: "Iowan Old Style", "Palatino Linotype", Palatino, Georgia, serif;
  /* Tables take this color, and they all lie on panels. */
  --background: var(--card);
  --paper: light-dark(#f4f2e9, #131511);
}

html, body { background: var(--paper); }
h2, h3 { font-family: var(--font-heading); }

.page { max-width: 90rem; margin-inline: auto; padding: 0 clamp(0.6rem, 2vw, 1.5rem) 2rem; overflow-wrap: anywhere; }
.page > main { display: grid; grid-template-columns: minmax(0, 1fr); gap: 1rem; }

.masthead { display: flex; flex-wrap: wrap; align-items: center; gap: 0.25rem; padding-block: 0.75rem; }
.masthead h1 { display: flex; align-items: center; gap: 0.45rem; margin: 0 auto 0 0; font-size: clamp(1rem, 4vw, 1.35rem); }
.masthead h1 svg { color: var(--primary-text); }

.workbench { display: grid; grid-template-columns: minmax(0, 26rem) minmax(0, 1fr); gap: 1rem; align-items: start; }
.pile, .panel { display: grid; grid-template-columns: minmax(0, 1fr); gap: 1rem; }

.panel { gap: 0.7rem; padding: 1rem 1.1rem; border: 1px solid var(--border); border-radius: 1rem; background: var(--card); }
.panel header { display: flex; align-items: center; justify-content: space-between; gap: 0.5rem; }
.panel h2 { margin: 0; font-size: 1.15rem; }
.panel p { margin: 0; }
.hint { color: var(--muted-foreground); font-size: 0.82rem; }

/* A sensor's state has the same color wherever it's drawn. */
.is-heard { --state: var(--success-mark); }
.is-low { --state: var(--warning-mark); }
.is-flat { --state: var(--destructive); }
.is-cut_off, .is-off { --state: var(--input); }

@media (max-width: 68rem) {
  .workbench { grid-template-columns: minmax(0, 1fr); }
}

/* Fields that sit side by side in a form. */
.fields { display: flex; flex-wrap: wrap; align-items: end; gap: 0.5rem 0.9rem; }
.fields > label { flex: 1 1 7rem; min-width: 0; }
.fields > label:has([role="switch"]) { padding-block: 0.45rem; }
.fields > .hint { flex-basis: 100%; margin: 0; }

/* A printout has just the tab that's open, such as the calendar for the shed door. */
@media print {
  :root { --paper: white; }
  .verdict, .workbench > .pile, .masthead button, [role="tablist"] { display: none !important; }
  /* A grid doesn't grow when a grid inside it sends a row to the next sheet, so text would overlap. */
  .page > main, .workbench, .panel, .pile { display: block; }
  .pile > :not(:last-child) { margin-block-end: 1rem; }
  .panel { padding: 0; border: 0; }
}
