main { max-width: calc(var(--page-width) + 2rem); margin-inline: auto; padding: 1rem 1rem 4rem; }

.bar { display: flex; flex-wrap: wrap-reverse; gap: .25rem 1rem; align-items: center; border-bottom: 1px solid var(--rule); }
.bar :global([role=tablist]) { flex: 1 1 auto; border: 0; box-shadow: none; counter-reset: step; }
.bar :global([role=tab]) { font-size: 1rem; }

@media (min-width: 48rem) {
  .bar :global([role=tab])::before {
    counter-increment: step;
    content: counter(step) / "";
    width: 1.5rem;
    border-radius: 50%;
    background: var(--rule);
    font: 600 .75rem / 1.5rem var(--font-sans);
  }

  .bar :global([role=tab][aria-selected=true])::before { background: var(--primary); color: var(--primary-foreground); }
}
