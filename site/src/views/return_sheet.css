@media screen {
  .return { padding: clamp(1rem, 5vw, 3rem); box-shadow: 0 10px 30px -18px #0005; }
}

header { margin-bottom: .5rem; padding-bottom: 1rem; border-bottom: 4px double var(--foreground); }
h2 { margin: 0; font-size: 2rem; line-height: 1.15; }
h2 + p { margin: .25rem 0 1.25rem; }
.caveats { max-width: none; margin: .75rem 0 0; }

h3 { margin: 2rem 0 .25rem; }
ul { margin: 0; padding: 0; list-style: none; }
li { margin: 0; padding-block: .6rem; border-bottom: 1px solid var(--border); break-inside: avoid; }
li small { display: block; }
blockquote { margin: .4rem 0 0; color: inherit; font: italic 1.05rem / 1.4 var(--font-heading); white-space: pre-wrap; }
