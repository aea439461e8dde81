.grip { fill: white; stroke: var(--shorts); stroke-width: 0.9; }
.knob { fill: var(--shorts); stroke: white; stroke-width: 0.6; }
.arrows { fill: none; stroke: white; stroke-width: 0.7; stroke-linecap: round; }
.glow { fill: none; stroke: white; stroke-width: 2.6; }
.ring { fill: none; stroke: var(--ink); stroke-width: 0.9; }

text {
  fill: white;
  stroke: var(--ink);
  stroke-width: 2.2;
  stroke-linejoin: round;
  paint-order: stroke;
  font-size: 5.4px;
  font-weight: 600;
  text-anchor: middle;
}
