.crew { flex: 1; min-height: 14.6rem; }
.crew :global([role="tabpanel"]) { padding: 0.5rem 0 0; }

.crew[inert] { opacity: 0.45; }

.legend {
  display: grid;
  grid-template-columns: 1fr 3.2rem 3.2rem;
  align-items: end;
  padding: 0 0.3rem 0.25rem;
  color: var(--faded-ink);
  font-size: 0.72rem;
  line-height: 1.1;
}

.legend span + span { text-align: center; }
.seating { display: grid; gap: 0.3rem; margin: 0; padding: 0; }
.seating :global(li) { min-height: 0; margin: 0; padding: 0.15rem 0.25rem; gap: 0; background: #fffdf7; }
.seat { display: grid; flex: 1; grid-template-columns: 2.6rem 1fr 3.2rem 3.2rem; align-items: center; }
.seat svg { width: 2.3rem; }
.who { display: grid; line-height: 1.15; }
.who b { color: var(--shorts); }
.who small { color: var(--faded-ink); }
.sleeve { display: flex; align-items: center; justify-content: center; height: 2.4rem; cursor: pointer; }

.how { margin: 0.6rem 0 0; color: #6a5630; font-size: 0.82rem; line-height: 1.35; }
.too-much { color: var(--alarm); font-weight: 700; }
.too-little { color: var(--request); font-weight: 700; }

.sliders { display: grid; grid-template-columns: 1fr 1fr; gap: 0.3rem 1rem; }
.sliders label { gap: 0; font-size: 0.75rem; font-weight: 400; line-height: 1.1; }
.sliders span { display: flex; justify-content: space-between; }
.sliders input { width: 100%; height: 1.25rem; min-height: 0; margin: 0; accent-color: var(--jumper); }
.whole { grid-column: 1 / -1; }
output { color: var(--faded-ink); font-variant-numeric: tabular-nums; }
