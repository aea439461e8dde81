.lining { fill: #ecd3a4; stroke: #5d4020; stroke-width: 0.6; }
.lining-sleeve { fill: #cfa05c; }
.lining-glove { fill: #fffdf6; }
.lining-trouser { fill: #9aa0ad; }
.lining-head { fill: none; stroke: none; }

.disguise { --cover: 0; stroke-linejoin: round; stroke-linecap: round; }
.disguise.closed { --cover: 1; }

.cloth {
  fill-opacity: var(--cover);
  stroke: #5d4020;
  stroke-opacity: var(--cover);
  stroke-width: 0.8;
  transition: fill-opacity 0.35s, stroke-opacity 0.35s;
}

.cloth-coat { fill: #c99a56; stroke-width: 1.1; stroke-opacity: 1; }
.cloth-sleeve { fill: #bd8b47; }
.cloth-glove { fill: #fffdf6; }
.cloth-trouser { fill: #4a4f5c; stroke: var(--ink); }
.cloth-shoe { --cover: 1; fill: #3b2a20; stroke: var(--ink); }
.cloth-hat { --cover: 1; fill: #332d2b; stroke: var(--ink); }
.band { fill: #8c2f2a; }
.mustache { fill: var(--ink); }

.trimmings { opacity: 0; transition: opacity 0.35s; }
.closed .trimmings { opacity: 1; }
.belt { fill: #a97a3a; stroke: #5d4020; stroke-width: 0.7; }
.buckle { fill: none; stroke: #f0d489; stroke-width: 1.3; }
.peephole { fill: var(--ink); }
.peepers { stroke: white; stroke-width: 3.3; }
.pupils { stroke: var(--ink); stroke-width: 1.4; }
.buttons { stroke: #4a3018; stroke-width: 3.2; }
