.stage { position: relative; container-type: inline-size; }
.frame { overflow: hidden; border-radius: 10px; }
.room { display: block; width: 100%; max-width: none; user-select: none; -webkit-user-select: none; touch-action: none; }
.pointing { cursor: grab; }
.dragging { cursor: grabbing; }
.wanted { fill: #b9cdea; opacity: 0.85; }

/* The bubble grows upward, so that its tail stays at the banker's head. */
.speech {
  position: absolute;
  right: 2%;
  bottom: 85%;
  width: 39%;
  margin: 0;
  padding: 1.1cqw 1.7cqw;
  border: 2px solid var(--ink);
  border-radius: 1.6cqw;
  background: white;
  color: var(--ink);
  font: italic 2.05cqw / 1.25 var(--font-heading);
  pointer-events: none;
}

.speech::after {
  content: "";
  position: absolute;
  top: 100%;
  left: 46%;
  width: 1.6cqw;
  aspect-ratio: 1;
  border: solid var(--ink);
  border-width: 0 2px 2px 0;
  background: white;
  transform: translateY(-42%) rotate(45deg);
}

.speaker { display: none; }
.speech strong { color: var(--alarm); }

.whisper {
  position: absolute;
  top: 2.5%;
  left: 1.8%;
  width: 24%;
  margin: 0;
  padding: 1cqw 1.3cqw;
  border: 2px dashed #96621a;
  border-radius: 1.6cqw 1.6cqw 0;
  background: #fff6cf;
  color: var(--ink);
  font-size: 1.7cqw;
  line-height: 1.3;
  pointer-events: none;
}

@media (prefers-reduced-motion: no-preference) {
  .teetering { animation: teeter 0.36s ease-in-out infinite; }
}

@keyframes teeter {
  25% { rotate: 1.3deg; }
  75% { rotate: -1.3deg; }
}

/* A narrow screen shows just the children, and the banker speaks from above them. His bubble keeps
   its height, or the children would jump about under the player's finger. */
@media (max-width: 54rem) {
  .stage { order: -3; display: grid; gap: 0.4rem; }
  .room { width: 160%; margin-left: -18%; }
  .speech, .whisper { position: static; width: auto; padding: 0.4rem 0.6rem; border-radius: 10px; }
  .speech { order: -1; display: flex; align-items: center; justify-content: space-between; gap: 0.5rem; height: 4rem; padding-block: 0; font-size: 0.98rem; line-height: 1.15; }
  .speech::after { content: none; }
  .speaker { display: block; flex: none; order: 1; width: 3rem; }
  .whisper { font-size: 0.85rem; }
}
