.form {
  display: flex;
  flex-direction: column;
  gap: 0.65rem;
  align-self: stretch;
  padding: 1rem 1.125rem 0.625rem;
  border-radius: 10px;
  background: var(--paper);
  color: var(--ink);
}

hgroup { display: block; min-height: 6.1rem; }
h2 { margin: 0; font: 700 1.7rem / 1.15 var(--font-heading); }
.count { color: var(--faded-ink); font-size: 0.72rem; font-weight: 700; letter-spacing: 0.1em; text-transform: uppercase; }
.request { margin-top: 0.2rem; color: var(--ink); font: italic 1.05rem / 1.3 var(--font-heading); }
.tools { display: flex; justify-content: space-between; }
.main { min-height: 2.75rem; font: 700 1.15rem var(--font-heading); }
