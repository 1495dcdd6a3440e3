@import "stet/look";

@palette { color: #2f7246; gray: warm }

:root {
  --radius: 0.55rem;
  --font-heading: "Iowan Old Style", "Palatino Linotype", Palatino, Georgia, serif;
  --paper: light-dark(#f4f2e9, #131511);
}

body { background: var(--paper); }

.page { max-width: 90rem; margin-inline: auto; padding: 0 clamp(0.6rem, 2vw, 1.5rem) 2rem; overflow-wrap: anywhere; }
.page > main { display: grid; grid-template-columns: minmax(0, 1fr); gap: 1rem; }

.masthead { display: flex; flex-wrap: wrap; align-items: center; gap: 0.25rem; padding-block: 0.75rem; }
.masthead h1 { display: flex; align-items: center; gap: 0.45rem; margin: 0 auto 0 0; font-size: clamp(1rem, 4vw, 1.35rem); }
.masthead h1 svg { color: var(--primary-text); }
