.field { display: grid; gap: .3rem; }
.option { display: flex; flex: 1; gap: .5rem; align-items: center; }
.option small { margin-inline-start: auto; }
.question { --gap: .5rem; padding: .85rem 1rem; border-radius: var(--radius); background: var(--amber-wash); }
.question p { margin: 0; color: var(--amber); overflow-wrap: anywhere; }
