/* The page is as wide as lets the whole stage fit in the window's height. */
.page {
  max-width: max(60rem, calc((100dvh - 6rem) * 1.28 + 25.5rem));
  margin: 0 auto;
  padding: 0 1rem 1rem;
  background: none;
}

header { display: flex; flex-wrap: wrap; align-items: center; gap: 0.5rem 1.25rem; min-height: 4.5rem; padding: 0.5rem 0; }
h1 { margin: 0; color: var(--paper); font-size: 1.7rem; line-height: 1.1; }
hgroup { display: block; }
hgroup p { margin: 0; color: var(--brass); font: italic 0.98rem var(--font-heading); }
main { display: grid; grid-template-columns: minmax(0, 1fr) 22.5rem; gap: 1rem; align-items: start; }

/* Where height is scarce, a narrower picture leaves room for the timeline under it. */
@media (min-aspect-ratio: 7 / 5) {
  main.moving { grid-template-columns: minmax(0, 1fr) 27.5rem; }
}

/* On a narrow screen the form and the stage are one sheet, with the stage just under its heading. */
@media (max-width: 54rem) {
  .page { max-width: 36rem; padding: 0.5rem; }
  header { gap: 0.35rem; padding-top: 0; }
  h1 { font-size: 1.35rem; }
  main { --bubble: 4.25rem; display: flex; flex-direction: column; align-items: stretch; gap: 0.5rem; padding: 0.5rem; border-radius: 10px; background: var(--paper); }
}

/* There the bubble, the picture and any timeline are pinned to the top, and leave room under them for
   a tab of sliders. A control that gets the focus is scrolled clear of them. */
@media (max-width: 54rem) and (min-height: 36rem) {
  main { --unpinned: 16.5rem; --timeline: 0rem; }
  main.moving { --timeline: 6.25rem; }
  main :global(.form :is(input, button)) { scroll-margin-top: calc(100dvh - var(--unpinned)); }
}
