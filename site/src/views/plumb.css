.plumb { --tone: var(--pass); stroke-linecap: round; }
.is-wobbly { --tone: #c27400; }
.is-falling { --tone: var(--alarm); }
.string { stroke: var(--tone); stroke-width: 0.9; stroke-dasharray: 2 2.4; }
.rim { stroke: white; stroke-width: 5.2; }
.support { stroke: var(--tone); stroke-width: 3.4; }
.bob { fill: white; stroke: var(--tone); stroke-width: 1.4; }

text {
  fill: white;
  stroke: var(--ink);
  stroke-width: 2.2;
  stroke-linejoin: round;
  paint-order: stroke;
  font-size: 5.6px;
  font-weight: 600;
  text-anchor: end;
}
