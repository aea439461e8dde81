/* The bubble grows upward, so that its tail stays at the banker's head. */
.speech {
  position: absolute;
  right: 2%;
  top: 11.7cqw;
  translate: 0 -100%;
  width: 39%;
  margin: 0;
  padding: 1.1cqw 1.7cqw;
  border: 2px solid var(--ink);
  border-radius: 1.6cqw;
  background: white;
  color: var(--ink);
  font: italic 2.05cqw / 1.25 var(--font-heading);
  pointer-events: none;
}

.speech::after {
  content: "";
  position: absolute;
  top: 100%;
  left: 46%;
  width: 1.6cqw;
  aspect-ratio: 1;
  border: solid var(--ink);
  border-width: 0 2px 2px 0;
  background: white;
  transform: translateY(-42%) rotate(45deg);
}

.speaker { display: none; }
.speech strong { color: var(--alarm); }

/* On a narrow screen the banker is out of the picture, and speaks from above it. His bubble keeps
   its height, or the children would jump about under the player's finger. */
@media (max-width: 54rem) {
  .speech {
    position: static;
    translate: none;
    order: -1;
    display: flex;
    align-items: center;
    justify-content: space-between;
    gap: 0.5rem;
    width: auto;
    height: calc(var(--bubble) - 0.5rem);
    margin: 0.25rem 0;
    padding: 0 0.6rem;
    border-radius: 10px;
    font-size: min(0.98rem, 4.2vw);
    line-height: 1.15;
  }

  .speech::after { content: none; }
  .speaker { display: block; flex: none; order: 1; width: 3rem; }
}
