# Reviews

## 2027-01-09, at 7951dbd

One bug, which loses unsaved work on a routine. None was found in the banker's pace, the gaps or the stars.

### Bug: leaving a routine can wipe a pose, with no warning and no Undo

1. Open the greeting, and go to moment 20. Set Pip's lean to 67. Set Maud's lean to 5, and both her hips
   to 14. Set Otis's lean to 36. The gap is 5 cm.
2. Set Otis's lean to 48, which is off balance at 11 cm. Go to moment 0 before they fall.
3. Open the queue, then the greeting, and go to moment 20. The pose is still there, at 11 cm.
4. Open the queue, before or after they fall. Then open the greeting, and go to moment 20.

**Right:** the pose is as it was left, one slider away from 5 cm, or at least it can be got back. The
player only looked at it. README.md says that a pose can be left off balance, and step 3 keeps it.
"Climb back up" would also reset it here, but the player sees that happen, and Undo brings it back.

**Seen:** all three children are back at their opening angles, the gap is 55 cm, and Undo is disabled.

### For the owner to decide

Each of these was seen, and may be as intended.

- **Scrolling on a phone can bend the children.** At 390 by 800, open Maud's tab in the queue, and swipe
  up from near the right end of Lean. The page scrolls, but her lean also jumps to 67°, and they tumble.
  Undo takes it back. Should a swipe that scrolls leave the slider alone?
- **A tapped row holds the stack up while a finger poses it.** On a phone, tap Pip's row handle, and drag
  Maud's head far forward. They're still up, and off balance, ten seconds later. With a mouse they fall.
  Facing the banker does topple them. Should touching the picture put the row down?
- **One bad pose in a save hides every star.** With one saved shoulder edited to 181°, a save of 21 stars
  opens with none, and nothing says why. The old text is set aside at the next save, but the page offers
  no way back to it. Only an edit by hand, or a version with tighter limits, would cause this. Should the
  other scenes' stars be kept?

Three gaps that the owner has already accepted were seen again: a reload loses poses that haven't passed,
legs stay swung after Lean passes the hips' limit, and the page from before routines drops their stars.

### What was tried

All of it was in Chromium, on the built page and a real clock, with touch and phone sizes emulated.

- About 2,700 random drags, clicks, taps and keys, some under reduced motion. No remark came early (to
  within 50 ms), none was stale after a pause, no star was lost, and nothing panicked.
- 1,932 random, extreme and in-between poses, in all ten scenes and routines. The gap on show was within
  0.9 cm of one measured separately from the drawn shapes, rounding included. Arms kept their lengths,
  and the routines' angles moved evenly.
- Performances with the processor slowed six times, and with a five-second stall. Undo and Escape during
  drags, in dialogs and in a performance. "Apply again" in two tabs. Storage that's full or blocked, where
  the page warns and plays on. Windows from 320 to 1,280 pixels wide.
- Five slips, planted together in a scratch copy, all passed `stet prove`, so README.md now calls these
  only tested: the 2 mm by which one garment hides another, drawing the adult from his angles, which
  star limits a scene uses, the stars that a still scene saves, and that the banker wakes as soon as his
  second is up.

## 2027-01-09, second review, at ad3ee83

Two bugs, both about how much gets taken back. Neither touches saved stars. The bug above hasn't been
fixed yet, and these need different steps.

### Bug 1: "Climb back up" throws away later work on another pose, for good

1. Open the greeting. At moment 20, and again at moment 10, set Pip's lean to 67, Maud's lean to 5, both
   her hips to 14, and Otis's lean to 36. Both poses stand.
2. Still at moment 10, drag Otis's row to the top. That puts both poses off balance.
3. Before they fall, give Otis the near sleeve, and then drag his lean to 0. Each change allows another
   1.8 seconds. Moment 10 is now steady, at 15 cm, and stays up.
4. Go to moment 20, let them fall, and press "Climb back up". Then look at moment 10.

**Right:** moment 10 is as step 3 left it, and Otis still has the sleeve. README.md says of a pose that was
left off balance: "If other changes have come since, they're kept, and only that pose goes back."

**Seen:** moment 10 is back at step 1's angles, at 49 cm, and Pip is on top with both sleeves. Nothing
says that another pose changed, and Undo only goes further back, so step 3's work can't be got back.
Opening another scene in step 4, in place of the fall, loses the same work.

### Bug 2: one Undo takes back every change made while off balance

In the queue, as it opens, focus Maud's Lean and press the right arrow 50 times. She's off balance from
36°. Press Ctrl+Z once, before they fall.

**Right:** her lean is 49°. README.md says that each change a key makes on a slider "starts the 1.8
seconds again, and is one step to undo".

**Seen:** it's 35°, so 15 presses went at once, and there's no redo. A comment in game.stet shows that this
is meant, so the owner may prefer to correct README.md. It costs little, unlike bug 1.

### For the owner to decide

Each of these was seen, and may be as intended.

- **On a phone, the banker's remark is often off the screen.** At 390 by 844 the picture stays pinned
  above the sliders, but his bubble scrolls away. In the greeting, after a tumble from a slider, "Climb
  back up" and "Face the banker", his verdict's remark was above the top edge. Should it be pinned too?
- **A worse fit replaces "my best" if it earns the same stars.** Pass the bow at 5 cm, with the angles in
  step 1 above, and then at 6 cm, with Otis's lean at 33. After a reload only the 6 cm pose is left.
  Should the closer one be kept?
- **On a phone held sideways, only the margins scroll.** At 667 by 375 the picture is taller than the
  screen, and a swipe on it does nothing, even on the bare wall. Should a swipe that holds no dot scroll?
- **In a dark high-contrast theme, "He sees" is almost invisible,** since it's near black on black.

### What was tried

The page was built and played in Chromium, on a real clock, with touch and phone sizes emulated. The
geometry was run from a scratch copy of the rules.

- Undo and "Climb back up" around restacking, sleeves and rescues, which found both bugs. The routines'
  opening pose stands in all six orders, so there's always a pose to climb back to.
- Two million poses with random orders and sleeves, most on round angles where ties are likely. The coat
  and the sleeves always went round once and covered what they should, and each glove held its hand.
- About 226,000 tugs of 1 cm on a dot. None ended over 6 cm from the pointer, apart from a rider's feet
  being lifted out of the floor. The banker's word for each dot of the seven adults was drawn, and fits.
- Earning two scenes' stars with storage full, and then freeing it. Coming back by the browser's Back
  button after another tab had saved. No star was lost.
- A tab frozen for six seconds in a performance, which got the same verdict. A drag let go outside the
  picture, Ctrl+Z with Caps Lock and a Russian layout, and the offer in dark mode and on a short screen.
