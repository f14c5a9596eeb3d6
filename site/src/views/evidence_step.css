.cards { display: grid; grid-template-columns: repeat(auto-fill, minmax(min(100%, 22rem), 1fr)); gap: 1rem; }
.evidence { --gap: .75rem; align-content: start; padding: 1.25rem; }
h3 { margin: .5rem 0 .15rem; }
h4 { margin: 0; font-size: .85rem; }
p { margin: 0; }
