.wall { fill: #efe1c3; }
.paneling { fill: #cfd9bd; }
.panel { fill: none; stroke: #b6c4a3; stroke-width: 1; }
.rail { stroke: #a9b995; stroke-width: 4; }
.window { fill: #fbfaf0; stroke: #ddcba4; stroke-width: 4; }
.glazing { fill: none; stroke: #efe6cd; stroke-width: 1.4; }
.floor { fill: #e9dfc8; }
.tile { fill: #7d8f80; }

text { font-family: var(--font-heading); font-weight: 700; text-anchor: middle; }
.cord { fill: none; stroke: #8a7550; stroke-width: 0.6; }
.plaque { fill: #2c5a4b; stroke: var(--brass); stroke-width: 1.4; }
.lettering { fill: #f3dfa5; font-size: 5.6px; }
.engraving { fill: #4a3412; font-size: 5.6px; }

.wood, .slab, .brass, .lampshade, .leather { stroke: var(--ink); stroke-width: 0.7; stroke-linejoin: round; }
.wood { fill: #7a452a; }
.inlay { fill: #6b3a22; stroke: #93593a; stroke-width: 1; }
.slab { fill: #5a2f1b; }
.brass { fill: var(--brass); }
.lampshade { fill: #2c8a5f; }
.leather { fill: #2f6a55; }
.pages { stroke: #fbf5e6; stroke-width: 3.4; }
.chain { fill: none; stroke: #9a7a2c; stroke-width: 1.1; stroke-dasharray: 0 1.6; stroke-linecap: round; }
.fountain-pen { stroke: var(--ink); stroke-width: 2.2; stroke-linecap: round; }
