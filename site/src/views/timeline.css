.timeline {
  display: grid;
  grid-template: "now track best" auto "now cues best" auto / 6rem minmax(0, 1fr) auto;
  align-items: center;
  gap: 0 0.75rem;
  margin-top: 0.4rem;
  padding: 0.4rem 0.75rem 0.1rem;
  border-radius: 10px;
  background: var(--paper);
  color: var(--ink);
}

.best { grid-area: best; }
.now { grid-area: now; display: grid; color: var(--faded-ink); font-size: 0.78rem; line-height: 1.2; }
.now b { color: var(--ink); font: 700 1.05rem / 1.2 var(--font-heading); white-space: nowrap; }

/* The slider lies over the moments, and its thumb is a frame round one of them. */
.track { grid-area: track; position: relative; height: 1.75rem; container-type: inline-size; }
ol { display: flex; height: 100%; margin: 0; padding: 0; list-style: none; }
li { flex: 1; min-width: 0; margin: 0.3rem 1px; border-radius: 3px; background: #e6d8b4; }
li.cue { margin-block: 0; background: #b9a574; }
input { position: absolute; inset: 0; width: 100%; height: 100%; min-height: 0; margin: 0; padding: 0; overflow: visible; appearance: none; background: none; cursor: pointer; }
input::-webkit-slider-runnable-track { height: 100%; background: none; }
input::-moz-range-track, input::-moz-range-progress { background: none; }
input::-webkit-slider-thumb { box-sizing: border-box; width: calc(100cqw / 21); height: 2rem; margin-top: -0.125rem; border: 3px solid var(--ink); border-radius: 5px; appearance: none; background: none; border-image: none; box-shadow: none; }
input::-moz-range-thumb { box-sizing: border-box; width: calc(100cqw / 21); height: 2rem; border: 3px solid var(--ink); border-radius: 5px; background: none; }

.mark { display: grid; place-content: center; height: 100%; border-radius: inherit; color: white; font-size: 0.75rem; font-weight: 700; line-height: 1; }
.earned-0 { background: var(--alarm); }
.earned-1 { background: #f0c04a; color: var(--ink); }
.earned-2 { background: #9fcf86; color: var(--ink); }
.earned-3 { background: var(--pass); }
.tumbled { background: var(--ink); }

.cues { grid-area: cues; display: grid; grid-template-columns: 1fr auto 1fr; justify-items: start; }
.cues button { min-height: 1.5rem; padding: 0; color: var(--faded-ink); font-size: 0.78rem; }
.cues button:last-child { justify-self: end; }
.cues button:hover { text-decoration: underline; }
.cues button[aria-current="true"] { color: var(--ink); font-weight: 700; }
