.name { display: flex; gap: .75rem; align-items: baseline; text-align: start; white-space: normal; }
.name small { display: block; font-weight: 400; }
.ordinal { flex: none; width: 1.5rem; text-align: end; color: var(--muted-foreground); font-size: .8rem; }
.title { font-weight: 500; }
