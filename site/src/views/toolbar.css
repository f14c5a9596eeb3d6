.toolbar { --gap: .125rem; margin-inline-start: auto; }
.notice { margin: 0; padding: .45rem 1rem; background: var(--rule); font-size: .85rem; text-align: center; }
.notice button { font-size: inherit; font-weight: 600; text-decoration: underline; }
