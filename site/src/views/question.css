.question { --gap: .5rem; padding: .85rem 1rem; border-radius: var(--radius); background: var(--amber-wash); }
.question p { margin: 0; color: var(--amber); overflow-wrap: anywhere; }
