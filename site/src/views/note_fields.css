.particulars { display: grid; grid-template-columns: 5.5rem 8rem minmax(0, 1fr); gap: .75rem; }

@media (max-width: 30rem) {
  .particulars { grid-template-columns: repeat(2, minmax(0, 1fr)); }
  .place { grid-column: 1 / -1; }
}

[aria-live]:empty { position: absolute; }
.unusual { --gap: .5rem; padding: .85rem 1rem; border-radius: var(--radius); background: var(--amber-wash); }
.unusual h4, .unusual small { margin: 0; color: var(--amber); }

@media (prefers-reduced-motion: no-preference) {
  .unusual { transition: opacity .25s, translate .25s; }
  @starting-style { .unusual { opacity: 0; translate: 0 -.5rem; } }
}
