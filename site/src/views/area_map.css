.map { container-type: inline-size; overflow: hidden; border: 1px solid var(--rule); border-radius: 12px; }
svg { display: block; width: 100%; }

.route line { stroke: var(--party); stroke-width: 3.5; stroke-dasharray: .1 7; stroke-linecap: round; }
.route circle { fill: var(--party); }

.landmark circle { fill: var(--paper); stroke: var(--muted-foreground); stroke-width: .75; }
.landmark text {
  fill: var(--foreground);
  font-size: 11.5px;
  font-weight: 600;
  text-anchor: middle;
  paint-order: stroke;
  stroke: color-mix(in srgb, var(--paper) 80%, transparent);
  stroke-width: 3;
  stroke-linejoin: round;
}

@container (max-width: 460px) {
  .landmark text { font-size: 17px; }
}

.flight { stroke: var(--foreground); stroke-width: 3; stroke-dasharray: 8 6; }
.pin circle { fill: var(--party); stroke: var(--paper); stroke-width: 4; }
.pin text { fill: var(--paper); font-size: 24px; font-weight: 700; text-anchor: middle; }
