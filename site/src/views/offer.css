.offer {
  width: min(48rem, 100vw - 1.5rem);
  max-width: none;
  padding: clamp(1.25rem, 4vw, 2.25rem);
  outline: 3px double #b8923a;
  outline-offset: -0.7rem;
  background: var(--paper);
  color: var(--ink);
  text-align: center;
}

.letterhead { color: var(--faded-ink); font-size: 0.75rem; font-weight: 700; letter-spacing: 0.16em; text-transform: uppercase; }
h2 { margin: 0; font: 700 clamp(1.7rem, 6vw, 2.5rem) / 1.1 var(--font-heading); }
.letter, .rate { max-width: 32rem; margin: 0 auto; color: var(--ink); font: italic 1.15rem / 1.35 var(--font-heading); }
.rate b { display: block; color: var(--pass); font: 700 3.2rem / 1.1 var(--font-heading); }
.gallery { display: flex; flex-wrap: wrap; justify-content: center; gap: 0.5rem 0; padding: 0; list-style: none; }
.gallery li { width: max(14.2%, 4.2rem); margin: 0; color: #8a6410; }
.gallery svg { display: block; width: 100%; overflow: visible; fill: var(--ink); }
.total { color: var(--faded-ink); }
.routines { display: flex; flex-wrap: wrap; justify-content: center; gap: 0.1rem 1.5rem; padding: 0.6rem 0 0; border-top: 1px solid #b8923a; color: #8a6410; list-style: none; }
.routines li { margin: 0; }
footer { display: flex; justify-content: center; gap: 0.75rem; }
