# Reviews

## 2027-01-09, at 7951dbd

One bug, which loses unsaved work on a routine. None was found in the banker's pace, the gaps or the stars.

### Bug: leaving a routine can wipe a pose, with no warning and no Undo

1. Open the greeting, and go to moment 20. Set Pip's lean to 67. Set Maud's lean to 5, and both her hips
   to 14. Set Otis's lean to 36. The gap is 5 cm.
2. Set Otis's lean to 48, which is off balance at 11 cm. Go to moment 0 before they fall.
3. Open the queue, then the greeting, and go to moment 20. The pose is still there, at 11 cm.
4. Open the queue, before or after they fall. Then open the greeting, and go to moment 20.

**Right:** the pose is as it was left, one slider away from 5 cm, or at least it can be got back. The
player only looked at it. README.md says that a pose can be left off balance, and step 3 keeps it.
"Climb back up" would also reset it here, but the player sees that happen, and Undo brings it back.

**Seen:** all three children are back at their opening angles, the gap is 55 cm, and Undo is disabled.

### For the owner to decide

Each of these was seen, and may be as intended.

- **Scrolling on a phone can bend the children.** At 390 by 800, open Maud's tab in the queue, and swipe
  up from near the right end of Lean. The page scrolls, but her lean also jumps to 67°, and they tumble.
  Undo takes it back. Should a swipe that scrolls leave the slider alone?
- **A tapped row holds the stack up while a finger poses it.** On a phone, tap Pip's row handle, and drag
  Maud's head far forward. They're still up, and off balance, ten seconds later. With a mouse they fall.
  Facing the banker does topple them. Should touching the picture put the row down?
- **One bad pose in a save hides every star.** With one saved shoulder edited to 181°, a save of 21 stars
  opens with none, and nothing says why. The old text is set aside at the next save, but the page offers
  no way back to it. Only an edit by hand, or a version with tighter limits, would cause this. Should the
  other scenes' stars be kept?

Three gaps that the owner has already accepted were seen again: a reload loses poses that haven't passed,
legs stay swung after Lean passes the hips' limit, and the page from before routines drops their stars.

### What was tried

All of it was in Chromium, on the built page and a real clock, with touch and phone sizes emulated.

- About 2,700 random drags, clicks, taps and keys, some under reduced motion. No remark came early (to
  within 50 ms), none was stale after a pause, no star was lost, and nothing panicked.
- 1,932 random, extreme and in-between poses, in all ten scenes and routines. The gap on show was within
  0.9 cm of one measured separately from the drawn shapes, rounding included. Arms kept their lengths,
  and the routines' angles moved evenly.
- Performances with the processor slowed six times, and with a five-second stall. Undo and Escape during
  drags, in dialogs and in a performance. "Apply again" in two tabs. Storage that's full or blocked, where
  the page warns and plays on. Windows from 320 to 1,280 pixels wide.
- Five slips, planted together in a scratch copy, all passed `stet prove`, so README.md now calls these
  only tested: the 2 mm by which one garment hides another, drawing the adult from his angles, which
  star limits a scene uses, the stars that a still scene saves, and that the banker wakes as soon as his
  second is up.
