/* The bubble grows upward, so that its tail stays at the banker's head. */
.speech {
  position: absolute;
  right: 2%;
  top: 11.7cqw;
  translate: 0 -100%;
  width: 39%;
  margin: 0;
  padding: 1.1cqw 1.7cqw;
  border: 2px solid var(--ink);
  border-radius: 1.6cqw;
  background: white;
  color: var(--ink);
  font: italic 2.05cqw / 1.25 var(--font-heading);
  pointer-events: none;
}

.speech::after {
  content: "";
  position: absolute;
  top: 100%;
  left: 46%;
  width: 1.6cqw;
  aspect-ratio: 1;
  border: solid var(--ink);
  border-width: 0 2px 2px 0;
  background: white;
  transform: translateY(-42%) rotate(45deg);
}

.speaker { display: none; }
.speech strong { color: var(--alarm); }
