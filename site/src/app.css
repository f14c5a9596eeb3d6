main { max-width: calc(var(--page-width) + 2rem); margin-inline: auto; padding: 1rem 1rem 4rem; }

.bar { display: flex; flex-wrap: wrap-reverse; gap: .25rem 1rem; align-items: center; border-bottom: 1px solid var(--rule); }
.bar :global([role=tablist]) { flex: 1 1 auto; gap: 1.75rem; border: 0; box-shadow: none; }
.bar :global([role=tab]) { font-size: 1rem; }

.bar .badge { border-radius: 1rem; background: var(--amber); color: var(--paper); font-weight: 600; }

@media (max-width: 52rem) {
  main { padding-top: .25rem; }
  .bar :global([role=tablist]) { gap: .25rem; justify-content: space-between; }
  .bar :global([role=tab]) { gap: .2rem; font-size: .85rem; }
  .bar .badge { min-height: 0; padding: .1rem .35rem; font-size: .7rem; }
  .bar :global([role=tab] svg) { display: none; }
}

@media print {
  main { padding: 0; }
}
