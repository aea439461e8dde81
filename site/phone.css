/* The whole layout for a phone, or any narrow window. The views' own sheets come after this one, so
   each selector here starts from .page, to outweigh them. */

@media (max-width: 54rem) {
  /* The stage and the form give up their boxes, and their parts become one sheet. */
  body .page { max-width: 36rem; padding: 0.5rem; }
  .page main { display: flex; flex-direction: column; align-items: stretch; gap: 0.5rem; padding: 0.5rem; border-radius: 10px; background: var(--paper); }
  .page .stage, .page .form { display: contents; }

  /* From the top of that sheet down. */
  .page .form hgroup { order: 1; }
  .page .picture { order: 2; }
  .page .whisper { order: 3; }
  .page .main { order: 4; }
  .page .tools { order: 5; }
  .page .report { order: 6; }
  .page .crew { order: 7; }

  /* Within the picture, the bubble goes first, above the frame and any timeline. */
  .page .picture { display: flex; flex-direction: column; }
  .page .speech { order: -1; }

  /* The headings are smaller. */
  .page > header { gap: 0.35rem; padding-top: 0; }
  .page h1 { font-size: 1.35rem; }
  .page .form hgroup { min-height: 0; }
  .page .form h2 { font-size: 1.3rem; }
  .page .count { display: none; }
  .page .request { margin: 0; font-size: 1rem; }

  /* The frame shows just the part of the room that the children are in. */
  .page .frame { width: 100%; }
  .page .room { width: 160%; margin-left: -18%; }
  .page .notice { display: none; }
  .page .stamp { top: 6%; right: 3%; bottom: auto; font-size: min(1.1rem, 5cqw); }
  .page .stamp.tumbled { top: 27%; right: 20%; }
  .page .whisper { position: static; width: auto; padding: 0.4rem 0.6rem; border-radius: 10px; font-size: 0.85rem; }

  /* That leaves the banker out, so his head is at the end of his bubble. The bubble keeps its
     height, or the children would jump about under the player's finger. --bubble includes its
     margins. */
  .page main { --bubble: 4.25rem; }

  .page .speech {
    position: static;
    translate: none;
    display: flex;
    align-items: center;
    justify-content: space-between;
    gap: 0.5rem;
    width: auto;
    height: calc(var(--bubble) - 0.5rem);
    margin: 0.25rem 0;
    padding: 0 0.6rem;
    border-radius: 10px;
    font-size: min(0.98rem, 4.2vw);
    line-height: 1.15;
  }

  .page .speech::after { content: none; }
  .page .speaker { display: block; flex: none; order: 1; width: 3rem; }

  /* The timeline has three rows, so that its track gets the whole width. */
  .page .timeline { grid-template: "now best" auto "track track" auto "cues cues" auto / 1fr auto; gap: 0.2rem 0; margin: 0; padding: 0.3rem 0 0; }
  .page .now { display: block; }
}

/* If there's the height for it, the bubble, the frame and any timeline are pinned to the top while
   the rest scrolls under them. The heights below are a touch screen's, whose tabs and buttons are
   the taller. */
@media (max-width: 54rem) and (min-height: 36rem) {
  /* What has to fit under them, in rem: the tabs (3.125), Maud's sliders with their padding (12.07),
     and the padding of the sheet and of the page (0.5 each). That's 16.2, and 0.3 is to spare. */
  .page main { --unpinned: 16.5rem; --timeline: 0rem; }

  /* Its padding (0.3), the row with "Use my best" (2.25), the track (1.75), the three cues (1.5), and
     two gaps (0.2 each). That's 6.2, and 0.05 is to spare. */
  .page main.moving { --timeline: 6.25rem; }

  .page .picture { position: sticky; top: 0; z-index: 1; background: var(--paper); }

  /* The frame gets the height that's left, and is 1.247 times as high as it's wide. */
  .page .frame { max-width: calc((100dvh - var(--unpinned) - var(--bubble) - var(--timeline)) / 1.247); margin: 0 auto; }

  /* A control that gets the focus is scrolled clear of what's pinned. */
  .page .form :is(input, button) { scroll-margin-top: calc(100dvh - var(--unpinned)); }
}
