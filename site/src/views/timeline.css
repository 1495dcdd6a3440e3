/* Sensors that go silent together share a color, and the first loss is always red. */
.color-0 { --color: #dd6b4d; }
.color-1 { --color: #d9a62e; }
.color-2 { --color: #7fab4b; }
.color-3 { --color: #3fa294; }
.color-4 { --color: #5c8fd0; }
.color-5 { --color: #a27cc4; }

figure { margin: -0.6rem 0.5rem 0; }
figcaption { display: flex; align-items: center; justify-content: space-between; gap: 1rem; }
select { flex: none; width: 8rem; }
.chart { position: relative; height: 13rem; border-bottom: 1px solid var(--input); }

.band {
  position: absolute;
  left: 0;
  display: flex;
  align-items: center;
  container-type: size;
  border-radius: 0 4px 4px 0;
  background: color-mix(in oklab, var(--color) 42%, var(--card));
  box-shadow: inset 0 1px var(--card), inset -4px 0 var(--color);
}

.band.selected { background: color-mix(in oklab, var(--color) 70%, var(--card)); font-weight: 700; }
.band span { overflow: hidden; margin-inline: 0.45rem; font-size: 0.72rem; line-height: 1.2; text-overflow: ellipsis; white-space: nowrap; }
@container (height < 0.7rem) or (width < 2.5rem) { .band span { opacity: 0; } }

.past { position: absolute; inset: 0 auto 0 0; border-right: 2px solid var(--foreground); background: color-mix(in oklab, var(--card) 35%, transparent); pointer-events: none; }

.months { position: relative; height: 1.8rem; color: var(--muted-foreground); font-size: 0.75rem; }
.months span { position: absolute; translate: -50%; padding-top: 0.35rem; white-space: nowrap; }
.months span::before { content: ""; position: absolute; top: 0; left: 50%; height: 0.3rem; border-left: 1px solid var(--input); }

.losses { margin: 0; padding: 0; list-style: none; }
.losses li { display: grid; grid-template-columns: auto 6.2rem 1fr auto; align-items: baseline; justify-items: start; gap: 0 0.6rem; padding: 0.4rem 0.5rem; border-top: 1px solid var(--border); }
.losses li::before { content: ""; box-sizing: border-box; width: 0.7rem; height: 0.7rem; border: 3px solid var(--color); border-radius: 50%; }
.losses .passed::before { background: var(--color); }
.losses b { font-weight: 600; }

@media (max-width: 40rem) {
  .losses li { grid-template-columns: auto 1fr auto; }
  .losses span { grid-area: 2 / 2 / auto / -1; }
}
