.trip-form { flex-direction: row; }
.trip-form > label { flex-grow: 0; flex-basis: 9rem; }
.trip-form > button { align-self: end; }
.trip-form > .alert { flex-basis: 100%; }

.trips { display: flex; flex-wrap: wrap; gap: 0.4rem; margin: 0; padding: 0; list-style: none; }
.trips li { display: flex; align-items: center; gap: 0.2rem; padding-inline: 0.7rem 0.2rem; border: 1px solid var(--border); border-radius: 0.7rem; font-size: 0.85rem; }

@media print {
  .trip-form, button { display: none; }
  .trips li { padding-inline: 0.7rem; }
}
