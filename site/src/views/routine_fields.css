:global(.routine) > label { flex-grow: 0; flex-basis: 9rem; }
:global(.routine) > .sharing { flex-basis: 13rem; }

@media (max-width: 40rem) {
  :global(.routine) > .sharing { flex-basis: 100%; }
}
