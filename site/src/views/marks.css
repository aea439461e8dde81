.dotted { stroke: var(--request); stroke-width: 1.1; stroke-linecap: round; }
.ruler { --mark: var(--alarm); fill: none; stroke: var(--mark); stroke-linecap: round; }
.ruler.hollow { --mark: var(--request); }
.halo { stroke: white; stroke-width: 2.4; }
.rule, .ring { stroke-width: 1.1; }

text {
  fill: var(--mark);
  stroke: white;
  stroke-width: 2;
  stroke-linejoin: round;
  paint-order: stroke;
  font-size: 6.5px;
  font-weight: 700;
  text-anchor: middle;
}
