.chooser { --gap: .4rem; margin-bottom: 1rem; }
.chooser button { max-width: 100%; border: 1px solid var(--rule); border-radius: 1.2rem; background: none; white-space: normal; }
.chooser button:hover { background: var(--paper); }
.chooser button[aria-pressed=true] { border-color: var(--party); background: var(--paper); color: inherit; box-shadow: 0 0 0 1px var(--party); }

.desk { display: grid; grid-template-columns: 27rem minmax(0, 1fr); gap: 1.25rem; align-items: start; }
.desk > :global(form) { max-width: none; }
section { padding-block: .5rem 1rem; }

@media (max-width: 64rem) {
  .desk { grid-template-columns: minmax(0, 1fr); }
}
