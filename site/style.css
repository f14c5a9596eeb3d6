@import "stet/look";

@palette { color: #2c6152; gray: warm }

:root {
  --font-heading: "Iowan Old Style", "Palatino Linotype", Palatino, Georgia, "Liberation Serif", serif;
  --radius: 8px;
  --desk: light-dark(#f4f0e4, #141a18);
  --paper: light-dark(#fffdf8, #1c2321);
  --background: var(--paper);
  --card: var(--paper);
  --popover: var(--paper);
  --rule: light-dark(#e2dbc8, #323b38);
  --forest: #1f3d36;
  --cream: #f3e9cf;
  --amber: light-dark(#8a4b08, #f0b45f);
  --amber-wash: light-dark(#fdf1d8, #382c17);
  --page-width: 72rem;
}

html, body { background: var(--desk); }
h1, h2, h3 { font-family: var(--font-heading); font-variant-numeric: lining-nums; letter-spacing: 0; }
h2 { font-size: 1.5rem; }
h3 { font-size: 1.2rem; }

.sheet {
  min-width: 0;
  padding: clamp(1rem, 3vw, 1.5rem);
  border: 1px solid var(--rule);
  border-radius: 12px;
  background: var(--paper);
  overflow-wrap: break-word;
}

.step-heading { display: flex; flex-wrap: wrap; gap: .75rem 1rem; align-items: end; justify-content: space-between; margin-block: 1.25rem 1rem; }
.step-heading hgroup { flex: 1 1 22rem; }

/* This keeps the list of birds short enough to open below its field. */
.floating-panel.birds { max-height: 14rem !important; }

.party-0 { --party: light-dark(#b5472a, #f08b6c); }
.party-1 { --party: light-dark(#2f6fb0, #7db4ee); }
.party-2 { --party: light-dark(#84469c, #cc9be0); }
.party-3 { --party: light-dark(#1d7d68, #5fd0b5); }
.party-4 { --party: light-dark(#a3720a, #e8bd57); }
.party-5 { --party: light-dark(#bb3a74, #f28ab8); }
.party-6 { --party: light-dark(#5c7a1c, #b0d064); }
.party-7 { --party: light-dark(#4f5868, #b3bdce); }

@media print {
  :root { --paper: white; color-scheme: light; }
  html, body { background: none; }
  .screen-only { display: none !important; }
  .sheet { padding: 0; border: 0; background: none; }
}
