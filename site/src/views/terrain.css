.land { fill: light-dark(#efecd6, #262d26); }
.woods { fill: light-dark(#d3e0bf, #22352a); }
.field { fill: light-dark(#e8dfb8, #333324); }
.marsh { fill: light-dark(#dce5c8, #28372e); }
.sand { fill: light-dark(#f7ebc8, #3a3729); }
.mud { fill: light-dark(#e0d8c3, #33322b); }
.sea, .pond { fill: light-dark(#c6dfe2, #1a2f38); stroke: light-dark(#a9cbd1, #2c4955); stroke-width: 1.5; }
.river { fill: none; stroke: light-dark(#b5d4d9, #274350); stroke-width: 5; }
.tree { fill: light-dark(#b0c79b, #34513d); }
.house { fill: light-dark(#d5c3a4, #4a4436); }
.reed { fill: none; stroke: light-dark(#a4b88a, #486046); stroke-linecap: round; }
.scale { fill: none; stroke: light-dark(#55808a, #7fa5b0); }

text { fill: light-dark(#55808a, #7fa5b0); font: italic 14px var(--font-heading); letter-spacing: .1em; text-anchor: middle; }
.scale-label { font: 9px var(--font-sans); letter-spacing: 0; }
