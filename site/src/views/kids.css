path, circle { stroke-linecap: round; stroke-linejoin: round; }
.edge { fill: none; stroke: var(--ink); }
.paint { fill: none; stroke: var(--paint); }
.jumper { --paint: var(--jumper); }
.shorts { --paint: var(--shorts); }
.skin { --paint: var(--skin); }
.sock { --paint: #fffaf0; }
.far .paint { stroke: color-mix(in srgb, var(--paint) 72%, black); }
.stripes { fill: none; stroke: #fff5; stroke-width: 19; stroke-dasharray: 2 4; stroke-linecap: butt; }
.hand, .cheeks, .hair, .shoe, .eye { stroke: var(--ink); stroke-width: 0.7; }
.hand, .cheeks { fill: var(--skin); }
.far .hand { fill: color-mix(in srgb, var(--skin) 78%, black); }
.hair { fill: var(--hair); }
.shoe { fill: var(--shorts); }
.eye { fill: white; }
.pupil { fill: var(--ink); }
.blush { fill: #e2574c44; }
.pen { fill: none; stroke: var(--ink); stroke-width: 0.7; }
