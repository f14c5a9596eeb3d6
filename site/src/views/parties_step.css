.parties { display: grid; grid-template-columns: minmax(0, 2fr) minmax(0, 3fr); gap: 1.25rem; align-items: start; }
.stack { --gap: .625rem; }
aside { position: sticky; top: 1rem; }

.party { padding: .7rem 1rem; }
.party header { --gap: 0 .6rem; margin-bottom: .2rem; }
.party p, .party .muted { margin-block: .1rem; font-size: .82rem; }
.who { --gap: 0 .6rem; flex: 1 1 0; min-width: 0; }
.party strong { color: var(--foreground); }

@media (max-width: 52rem) {
  .parties { grid-template-columns: minmax(0, 1fr); }
  aside { position: static; order: -1; }
}
