.disguise { --cover: 0; stroke-linejoin: round; stroke-linecap: round; }
.disguise.closed { --cover: 1; }
.cloth { fill-opacity: var(--cover); stroke: #5d4020; stroke-width: 0.9; transition: fill-opacity 0.35s; }
.cloth-coat { fill: #c99a56; stroke-width: 1.2; }
.cloth-sleeve { fill: #b98743; fill-opacity: max(0.18, var(--cover)); stroke-width: 0.6; }
.cloth-glove { fill: #fffdf6; fill-opacity: max(0.6, var(--cover)); stroke-width: 0.6; }
.cloth-trouser { fill: #4a4f5c; fill-opacity: max(0.3, var(--cover)); stroke: var(--ink); stroke-width: 0.6; }
.cloth-shoe { fill: #3b2a20; stroke: var(--ink); fill-opacity: 1; }
.cloth-hat { fill: #332d2b; stroke: var(--ink); fill-opacity: 1; }
.band { fill: #8c2f2a; }
.mustache { fill: var(--ink); }

.trimmings { opacity: 0; transition: opacity 0.35s; }
.closed .trimmings { opacity: 1; }
.belt { fill: #a97a3a; stroke: #5d4020; stroke-width: 0.7; }
.buckle { fill: none; stroke: #f0d489; stroke-width: 1.3; }
.peephole { fill: var(--ink); }
.peepers { stroke: white; stroke-width: 3.3; }
.pupils { stroke: var(--ink); stroke-width: 1.4; }
.buttons { stroke: #4a3018; stroke-width: 3.2; }
