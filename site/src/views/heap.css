.empty-coat { fill: #c99a56; stroke: #5d4020; stroke-width: 2.5; vector-effect: non-scaling-stroke; }
.lost-hat { fill: #332d2b; stroke: var(--ink); stroke-width: 0.8; stroke-linejoin: round; }
.dizzy { fill: none; stroke: #e09a00; stroke-width: 2.8; stroke-dasharray: 0 8.1; stroke-linecap: round; }

@media (prefers-reduced-motion: no-preference) {
  .dizzy { animation: circling 0.45s linear 10; }
}

@keyframes circling {
  to { stroke-dashoffset: 8.1; }
}
