.agenda { display: flex; flex: 1; justify-content: end; gap: 0.9rem; }
nav { display: flex; gap: 0.25rem; }

button {
  display: grid;
  min-width: 4.2rem;
  justify-items: center;
  gap: 0;
  padding: 0.3rem 0.4rem;
  border-radius: 6px;
  background: #ffffff12;
  color: var(--brass);
  font-size: 0.8rem;
  line-height: 1.25;
}

button:hover { background: #ffffff2a; }
button:focus-visible { outline: 2px solid var(--brass); }
.name { color: var(--paper); font-weight: 600; text-transform: capitalize; }
button[aria-current="step"] { background: var(--paper); color: #8a6410; }
button[aria-current="step"] .name { color: var(--ink); }
.reward, .reward:hover { align-content: center; background: var(--brass); color: var(--ink); font-weight: 700; }

@media (max-width: 66rem) {
  .agenda { flex-basis: 100%; flex-wrap: wrap; order: 1; gap: 2px 0.5rem; }
  nav { flex: 1 1 auto; gap: 2px; }
  button { flex: 1 1 auto; min-width: 0; padding: 0.3rem 0.1rem; font-size: 0.68rem; }
}
