/* The page is as wide as lets the whole stage fit in the window's height. */
.page {
  max-width: max(60rem, calc((100dvh - 6rem) * 1.28 + 25.5rem));
  margin: 0 auto;
  padding: 0 1rem 1rem;
  background: none;
}

header { display: flex; flex-wrap: wrap; align-items: center; gap: 0.5rem 1.25rem; min-height: 4.5rem; }
h1 { margin: 0; color: var(--paper); font-size: 1.75rem; }
main { display: grid; grid-template-columns: minmax(0, 1fr) 22.5rem; gap: 1rem; align-items: start; }
