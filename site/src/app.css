main { max-width: calc(var(--page-width) + 2rem); margin-inline: auto; padding: 1rem 1rem 4rem; }
