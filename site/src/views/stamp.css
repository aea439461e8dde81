.stamp {
  position: absolute;
  right: 3%;
  bottom: 11%;
  display: grid;
  justify-items: center;
  margin: 0;
  padding: 0.3em 0.7em;
  border: 0.2em double;
  border-radius: 0.25em;
  outline: 0.18em solid var(--paper);
  background: var(--paper);
  box-shadow: 0 0.3em 0.8em #0007;
  color: var(--alarm);
  font: max(1.1rem, 3.3cqw) / 1.1 var(--font-heading);
  letter-spacing: 0.08em;
  text-transform: uppercase;
  rotate: -8deg;
  pointer-events: none;
}

.approved { color: var(--pass); }

/* The floor is full of children, so this one goes higher up. */
.tumbled { right: 38%; bottom: 50%; }

@media (prefers-reduced-motion: no-preference) {
  .stamp { animation: thump 0.18s 0.5s ease-in backwards; }
  .tumbled { animation-delay: 1s; }
}

@keyframes thump {
  from { opacity: 0; scale: 1.7; }
}
