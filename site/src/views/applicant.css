.wanted { fill: #b9cdea; opacity: 0.85; }

@media (prefers-reduced-motion: no-preference) {
  .teetering { animation: teeter 0.36s ease-in-out infinite; }
}

@keyframes teeter {
  25% { rotate: 1.3deg; }
  75% { rotate: -1.3deg; }
}
