.decision { margin-top: .75rem; padding-top: .75rem; border-top: 1px solid var(--rule); }
h4 { margin: 0 0 .25rem; font-size: .875rem; }
.member { display: flex; gap: .75rem; align-items: baseline; justify-content: space-between; min-height: 1.5rem; font-size: .82rem; }
.member :global(button) { flex: none; font-size: inherit; }
