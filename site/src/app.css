/* The page is as wide as lets the whole stage fit in the window's height. */
.page {
  max-width: max(60rem, calc((100dvh - 6rem) * 1.28 + 25.5rem));
  margin: 0 auto;
  padding: 0 1rem 1rem;
  background: none;
}

header { display: flex; flex-wrap: wrap; align-items: center; gap: 0.5rem 1.25rem; min-height: 4.5rem; padding: 0.5rem 0; }
h1 { margin: 0; color: var(--paper); font-size: 1.7rem; line-height: 1.1; }
hgroup { display: block; }
hgroup p { margin: 0; color: var(--brass); font: italic 0.98rem var(--font-heading); }
main { display: grid; grid-template-columns: minmax(0, 1fr) 22.5rem; gap: 1rem; align-items: start; }

/* Where height is scarce, a narrower picture leaves room for the timeline under it. */
@media (min-aspect-ratio: 7 / 5) {
  main.moving { grid-template-columns: minmax(0, 1fr) 27.5rem; }
}
