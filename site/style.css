@import "stet/look";

@palette { color: #2c6152; gray: warm }

:root {
  --font-heading: "Iowan Old Style", "Palatino Linotype", Palatino, Georgia, "Liberation Serif", serif;
  --radius: 8px;
  --desk: light-dark(#f4f0e4, #141a18);
  --paper: light-dark(#fffdf8, #1c2321);
  --background: var(--paper);
  --card: var(--paper);
  --popover: var(--paper);
  --rule: light-dark(#e2dbc8, #323b38);
  --forest: #1f3d36;
  --cream: #f3e9cf;
  --amber: light-dark(#8a4b08, #f0b45f);
  --amber-wash: light-dark(#fdf1d8, #382c17);
  --page-width: 72rem;
}

body { background: var(--desk); }
h1, h2, h3 { letter-spacing: 0; }
h2 { font-size: 1.5rem; }
h3 { font-size: 1.2rem; }

.sheet {
  min-width: 0;
  padding: clamp(1rem, 3vw, 1.5rem);
  border: 1px solid var(--rule);
  border-radius: 12px;
  background: var(--paper);
  overflow-wrap: break-word;
}

@media print {
  body { background: none; }
  .screen-only { display: none !important; }
  .sheet { padding: 0; border: 0; background: none; }
}
