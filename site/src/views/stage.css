.stage { position: relative; container-type: inline-size; }
.frame { position: relative; container-type: inline-size; overflow: hidden; border-radius: 10px; }
.room { display: block; width: 100%; max-width: none; user-select: none; -webkit-user-select: none; touch-action: none; }
.pointing { cursor: grab; }
.dragging { cursor: grabbing; }

.whisper {
  position: absolute;
  top: 1.95cqw;
  left: 1.8%;
  width: 24%;
  margin: 0;
  padding: 1cqw 1.3cqw;
  border: 2px dashed #96621a;
  border-radius: 1.6cqw 1.6cqw 0;
  background: #fff6cf;
  color: var(--ink);
  font-size: 1.7cqw;
  line-height: 1.3;
  pointer-events: none;
}

/* A narrow screen shows just the part of the room that the children are in. */
@media (max-width: 54rem) {
  .stage { display: contents; }
  .picture, .whisper { order: -3; }
  .picture { display: flex; flex-direction: column; }
  .frame { width: 100%; }
  .room { width: 160%; margin-left: -18%; }
  .whisper { position: static; width: auto; padding: 0.4rem 0.6rem; border-radius: 10px; font-size: 0.85rem; }
}

/* The bubble and the picture stay at the top while the form scrolls under them. The picture's height
   is 1.247 times its width. */
@media (max-width: 54rem) and (min-height: 36rem) {
  .picture { position: sticky; top: 0; z-index: 1; background: var(--paper); }
  .frame { max-width: calc((100dvh - var(--unpinned) - var(--bubble) - var(--timeline)) / 1.247); margin: 0 auto; }
}
