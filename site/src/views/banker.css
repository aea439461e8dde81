.banker { stroke: var(--ink); stroke-width: 0.7; stroke-linecap: round; stroke-linejoin: round; }
.suit { fill: #39404f; }
.sleeve { fill: none; stroke: #303644; stroke-width: 9; }
.shirt, .lens { fill: #fffdf6; }
.bow-tie { fill: #8c2f2a; }
.watch-chain { fill: none; stroke: var(--brass); }
.key { fill: none; stroke: #b98a1e; stroke-width: 1.6; }
.flesh { fill: #eec3a6; }
.whiskers { fill: #dedbd4; }
.pupil { fill: var(--ink); stroke: none; }
.brows, .mouth { fill: none; transition: d 0.25s; }
.brows { stroke: #6f6a63; stroke-width: 1.8; }
.mouth { stroke-width: 0.9; }
