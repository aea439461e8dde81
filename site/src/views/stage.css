.stage { position: relative; overflow: hidden; border-radius: 10px; background: #f3e7cd; }
svg { display: block; width: 100%; user-select: none; -webkit-user-select: none; }
.wanted { fill: var(--request); opacity: 0.2; }
.lining { fill: #ecd3a4; }
.dotted { stroke: var(--request); stroke-width: 1.1; stroke-linecap: round; }
