# Three Children, One Coat

This is a puzzle game for the browser. Maud, Otis and Pip need a mortgage, so you stack them under
one coat, and pose them to have the outline of a respectable adult. Mr. Farthing, the banker,
remarks on the most suspicious place, and a stack that's off balance tumbles out. There are seven
still scenes, and three routines in which the children have to move.

## Pass your first scene

You need Stet, and Node 22.15 or later. Run this in the project's folder:

    stet run --watch

1. Open http://127.0.0.1:8080. The game starts in the queue, with a widest gap of 28 cm. The blue
   dotted line is the adult. Red hatching is too much coat, and blue is too little.
2. Choose the **Otis** tab, and set **Near shoulder** to -15. The arrow keys move a slider by a
   degree.
3. Choose the **Maud** tab, and set **Far shoulder** to -15. The gap is now 9 cm.
4. Press **Face the banker**. You earn two stars, and **Next scene** takes you to the handshake.

## The rules

### Posing

- Drag a dot to bend a limb, drag a head to lean, or use a child's sliders. A child leans up to 80°
  either way. A shoulder swings 70° back and 180° forward, and a hip 45° back and 140° forward. An
  elbow or a knee folds up to 150°. A rider's two legs move together.
- Drag the children's rows to restack them, and the poses stay with the places. Otis has the longest
  arms, and Maud has the longest legs and the strongest shoulders.
- The near sleeve takes any child's near hand, and the far sleeve takes any child's far hand. Both
  are sewn on just below the top child's shoulders, and stretch from there.
- Limbs pass through each other and the furniture. Only the floor, the shoulders and the chair bear
  weight.
- While Hint is on and nothing is hovered or held, the dot nearest a lump's ring is lit and named.
  No dot is lit for a hollow, or between a routine's poses.

### Balance

- The gauge on the floor shows the weight over the shoes. A stack that's off balance falls 1.8
  seconds after you let go, and each change by a key on a slider starts that time again.
- Nobody falls while you hold a child, press anywhere on the children's controls or the timeline, or
  have a row picked up by a key or a tap.
- A tumble moves the focus from those controls or the timeline to "Climb back up", but leaves it on
  any other button.

### Stars

- The gap is the greatest distance from a point on either outline to the other figure. It's rounded
  to whole centimeters before it's shown or judged.
- In a still scene, a gap of up to 12 cm earns one star, 9 cm earns two and 6 cm earns three. In a
  routine, the limits are 15, 12 and 9 cm. A tumble earns nothing.
- Any change takes a verdict away. So does a click in the picture, unless the children have fallen.
- Pass all seven scenes, in any order, to get an offer. The more stars they have, the lower its
  rate. The offer also shows the routines' stars, but doesn't need them or count them.
- The browser keeps the best stars of each scene and routine, with the poses that earned them.
  "Apply again" asks first, and then forgets them all.

### Routines

The greeting (queue, handshake, bow), the signature (queue, oath, pen) and the getaway (bow, queue,
exit) are open from the start.

- You set three poses, at moments 0, 10 and 20. Between them, every angle of the children and the
  adult moves evenly, to the nearest degree, with halves going to the greater number. The counter
  glides between its three places, and the props are those of the nearest pose.
- The timeline shows any of the 21 moments, but only the three poses can be bent, teeter or fall.
  One order and one choice of sleeves serve the whole routine, and you can change them at any
  moment.
- "Use my best" copies the angles that are saved for that pose's still scene, place by place. "Start
  over" resets all three poses.
- When you face the banker, the moments play in about four seconds, or at once under reduced motion.
  Meanwhile nobody can be bent, and the main button says "Stop". A slow device plays them late, but
  skips none. The children tumble at the first that's off balance. Otherwise he judges the widest
  gap of all, compared before rounding, and the earliest on a tie.
- "Stop", Escape, any change, moving the timeline, opening the offer or leaving stops a performance,
  with no verdict and nothing saved. Hiding the browser's tab doesn't stop it.
- The timeline marks each played moment with the stars that it would earn alone, × for none, or ↓
  for a tumble. The marks stay, even after a stop, until the routine changes or you leave it.
- After a routine, "Next scene" goes to a routine with no stars, or else to a scene with none.

### Undo, getting up and leaving

Escape cancels a drag, and Undo or Ctrl+Z takes back a step. Each drag or key press is one step, but
changes made while off balance join the move that toppled that pose. In a routine, Undo covers all
three poses, and shows the nearest one that it changed. Leaving a scene or a routine clears its
Undo.

- In a still scene, "Climb back up" and leaving both take back the step that toppled the stack.
- In a routine, **"Climb back up"** takes back the move that toppled the pose. Bending just the same
  joints again, as by nudging a slider with a key, counts as part of that move. If any other changes
  have come since, even while off balance, they're kept. Only the fallen pose then goes back, to
  angles that stood or else to its opening ones, and Undo takes that back.
- **Leaving** a routine is stricter. It takes back only a single change that has just toppled the
  pose on show, with nothing changed or undone since, whether or not they have fallen yet. Otherwise
  it changes nothing, and a pose that's left off balance falls when it's next shown.
- After a performance, "Try again", "Climb back up" and leaving all keep the three poses.

### Mr. Farthing's remarks

He remarks all the time on the place with the widest gap, even when he approves. Only his words ever
wait. The picture, the ring, the centimeters, the gauge, his face and the marks keep up with every
change.

- **He begins a new remark at most once a second,** even in a performance or under reduced motion. A
  remark is new if any word differs from his last one, and silence isn't a remark. Further changes
  don't lengthen the wait, and nothing queues up, so he then speaks of the picture as it is. If a
  performance's next moment is due just then, he speaks of that one.
- **A remark stays up for its second while its place is the worst.** If another place becomes the
  worst, his bubble shows "…" for the rest of that second, even if the first place comes back.
  Whatever he says next is new.
- **A tumble silences him at once.**
- **Three remarks never wait,** and each starts the second again, even if its words are the same.
  They are the one with a verdict, the first on opening a scene or a routine, and the first after
  the children get up, whatever ends the tumble. Loading the page and "Apply again" count as opening
  a scene. "Start over", "Try again" and choosing the scene that's already open don't.

### On a phone

- His bubble and the picture stay in view above the sliders. The bubble keeps one height, and on a
  short phone the picture shrinks to make room. Below 576 pixels high, they both scroll with the
  page.
- A touch on a child's slider counts once it's lifted or moves sideways. If it scrolls the page or
  is interrupted, the pose is as it was, with nothing to undo.
- While one finger sets a slider, a second can set another, but can't drag in the picture. Setting a
  slider also cancels a drag that had already begun there.

## What is proved, and what is only tested

The proofs are about the game's calculations. **It's only tested that the page gives them the right
pose, adult and star limits, and that it draws and says their answers.** Any rule above that isn't
called proved here is at most tested.

- **Limbs.** It's proved that every bone keeps its length, in a tumble too, that limbs stay
  attached, and that each rider sits just above the shoulders below. It's only tested that the
  bottom child rests on the floor.
- **Joints.** It's proved that no joint passes its limits, even in a tumble, that bones meet at the
  angles that were set, and that no elbow or knee folds the wrong way. The limits' numbers, and that
  a drag goes where it's pulled, are only tested.
- **Sleeves.** It's proved that each child is in the stack once, and that each sleeve and its glove
  are made from the arm of exactly one of the six hands. It's only tested that the cloth runs from
  the coat to the wrist, that the glove covers that hand, and that the coat covers the other four.
- **The coat.** It's proved that the same order, angles and sleeves always make the same coat,
  whichever adult is asked for. It's only tested that the cloth goes once round the children, and
  covers them.
- **The worst place.** It's proved that he counts every garment, finds the widest gap between the
  outlines' dots, and rounds it to the nearest centimeter. His remark is proved to name the adult's
  end of that gap, with a word that suits the garment there. It's only tested that the adult's shape
  follows his angles, that the dots trace each outline without a break, and which of them are hidden
  or inside the other figure. So are the part of the coat that he names, and that his other words
  suit a lump or a hollow.
- **His pace.** The four rules of his remarks are proved for each time that he looks at the picture,
  and so is that he only ever names the worst place in the last one that he saw. It's only tested
  that he looks at every change, and again when his second is up, after any moment that's due. So
  are what counts as opening a scene, and that nothing else waits for him.
- **Balance.** It's proved that a stack is steady just when each child's load is over its support.
  The verdict is proved to be a tumble if it isn't, and otherwise to have the stars that its gap
  earns. Where the weights are, what the floor and the chair support, and when the stack falls are
  only tested.
- **Saved stars.** It's proved that recording a result keeps the one with more stars, with its
  poses, and changes no other scene or routine. The code that forgets everything is proved to run
  only after a yes in a dialog. It's only tested that a still scene records the stars that its pose
  earned, that the browser saves just that, that an old save still opens, and that the dialog is the
  one for "Apply again".
- **A routine's movement.** It's proved that the angles move evenly, that order and sleeves never
  change, and that limbs, joints, sleeves and the coat keep their rules at every moment. Which
  scenes each routine has, which moments can be bent, Undo and "Use my best" are only tested.
- **Getting up and leaving a routine.** It's proved that after a change, getting up keeps the order,
  the sleeves and the other two poses, unless it takes back just that change, and the fallen pose
  stood before it. Leaving is proved to take back at most the one change that has just toppled the
  pose on show. It's only tested that getting up keeps later work after an Undo too, that the
  children then stand, that Undo takes back the climb, and that a toppling move does get taken back.
- **Performances.** It's proved that the moments are played in order with none skipped, that the
  first that's off balance is a tumble and records nothing, and that otherwise the stars go by the
  widest gap. How a moment fares is proved to depend only on the routine, its poses and the moment's
  number. It's only tested that each moment's balance and gap come from its own pose and adult, that
  rehearsal shows the same, how long it takes, and that a stopped performance saves nothing.

Lengths and angles are proved to within rounding, from a table of 360 directions that the build
checks. A proof says nothing of code that crashes or never ends, and the one about the dialog relies
on Stet's experimental model of a page. The `tested claim`s aren't proved. In tests and development
builds, they check after each event that the gap, the verdict and the place that he names belong to
the pose on show, and that Undo knows of every finished drag. Other tests show that every scene and
routine can earn three stars.

## Known limits

- Stet's pages are experimental, and this one has only been tried in Chromium. Touch has only been
  tried by emulation.
- A reload loses every pose that isn't saved with its stars. The latest pose with equal stars
  replaces the saved one, even if it fits worse.
- If the browser can't save, the page warns, and new stars last until a reload. If a save is
  damaged, as by one pose past its limits, the page opens with no stars and no warning. The version
  from before routines drops their stars when it saves.
- The outlines are measured at dots 2 cm apart. In 6,300 poses his gap was within 0.6 cm of the true
  one, so in a near tie he may name the runner-up, or be out by a star.
- The chair holds the bottom child's hips or shoulders from up to 40 cm above the seat, and a foot 6
  cm off the floor bears weight.
- The floor stops only the bottom child's hips, knees and feet. Hands and riders' legs can go
  through it.
- Past the hips' limit, the legs swing with the lean. Within one drag they come back, but after a
  new drag or a key press they stay swung, until Undo or the hips' sliders move them.
- A tapped row holds the stack up, even while a finger poses it.
- On a phone held sideways, a swipe on the picture doesn't scroll the page.
- A swipe that starts on the timeline scrolls the page, and also changes the moment on show.
- "He sees" is faint in a dark high-contrast theme.

## The code

    stet test       # runs the tests, which need Chromium
    stet prove      # proves the claims
    stet release    # writes the site to site/dist

- **site/src/rules/** has the calculations and their claims. A `stack` of poses becomes a
  `skeleton`, which `disguise` dresses and `inspection` compares with the `adult`. An `act` has
  three stacks, a `draft` is an act with its Undo, and a `performance` inspects each of its
  `moments`. `pacing` times the banker's `remarks`.
- **site/src/** has the state. `game` holds the poses and the moment, `picture` works out what they
  show, and `interview` holds the verdict. Buttons that change the poses go through `commands`,
  which cancels any drag first. `pulling` follows drags in the picture, `sliding` follows them on
  sliders, and `visiting` opens levels. `falling`, `performing` and `speaking` keep time. The page
  tests share their steps in driver.tests.
- **site/src/views/** draws it all, each file with its own style sheet. The phone's layout is in
  site/phone.css.

The page uses Stet's look, icons, tabs, dialog, shortcuts, extra/sortable and extra/undo. It leaves
out tooltips, since a joint's name follows the nearest joint and not an element under the pointer,
and toasts, since a verdict has to stay until it's answered. Limbs don't use extra/sortable's
`dragging`, which makes a finger rest before it can drag. The timeline is the browser's own slider,
since widgets/range_slider is for two thumbs.
