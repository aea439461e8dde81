# Three Children, One Coat

Maud, Otis and Pip need a mortgage. Pose them so that the coat over them has the outline of a
respectable adult, through seven still scenes at the bank, and three routines in which they have to
move. Mr. Farthing remarks on the most suspicious place, and a stack that's off balance tumbles out.

It's a web page of HTML and SVG, written in Stet. Stet's pages are experimental, and this one has
only been tried in Chromium.

    stet run --watch    # serves it at http://127.0.0.1:8080
    stet test           # runs the tests, which need Chromium and Node 22.15 or later
    stet prove          # proves the claims
    stet release        # writes the site to site/dist

## How to play

- **Fit the blue dotted line.** Drag a dot to bend a limb, or a head to lean. Red hatching is too
  much coat, and blue is too little. Each child also has a tab of sliders, which work by keyboard.
- **Restack the children** by dragging their rows, and choose whose hand is in each sleeve. Otis has
  the longest arms, and Maud the longest legs and the strongest shoulders.
- **Keep your balance.** The gauge on the floor shows the weight over the shoes. Nobody falls while
  you're dragging, whether it's a child, a slider or a row, and after you let go there are 1.8 seconds
  to put things right.
- **Face the banker.** A widest gap of up to 12 cm earns one star, 9 cm two and 6 cm three. Pass all
  seven scenes, in any order, for an offer. The more stars, the lower its rate.

Ctrl+Z undoes a move, and Escape cancels a drag. The browser keeps each scene's best pose. While Hint
is on and nothing is hovered or held, the dot nearest a lump's ring is lit and named. On a phone, the
banker's bubble and the picture stay in view above the sliders. A tumble moves the focus from a slider to
"Climb back up".

### Routines

The greeting (queue, handshake, bow), the signature (queue, oath, pen) and the getaway (bow, queue,
exit) are open from the start.

- **Set three poses,** at moments 0, 10 and 20. Between them every angle of the children and the adult
  moves evenly, to the nearest degree, with halves going to the greater number. One order and one
  choice of sleeves serve the whole routine.
- **Rehearse** any of the 21 moments on the timeline. Only the three poses can be bent, and only they
  teeter and fall. Undo covers the whole routine and shows the pose that it changed, and Start over
  resets all three. "Use my best" copies the angles saved for that pose's still scene, place by place.
- **Face the banker,** and the moments play in about four seconds, or at once under reduced motion. The
  children tumble at the first that's off balance. Otherwise he judges the widest gap of all, compared
  before rounding, and the earliest on a tie. Up to 15 cm earns one star, 12 cm two and 9 cm three.
  The timeline marks how each played moment fared, until the routine changes.
- **Escape, any change or leaving stops a performance,** with no verdict and nothing saved. "Try again"
  and "Climb back up" after one keep all three poses.

Each routine keeps its best stars and the poses that earned them. The offer shows those stars, but
neither needs them nor counts them in its rate. "Apply again" forgets them too.

### Mr. Farthing's remarks

- **He begins a new remark at most once a second,** in still scenes, in rehearsal and in a performance,
  with or without reduced motion. A remark is new if any word differs from the last one that he made.
  Silence isn't a remark.
- **A new one begins at once if that second has passed.** Otherwise it waits for the rest of it, and
  further changes don't lengthen the wait. Nothing queues up: he then speaks of the picture as it is, so
  he skips some moments of a performance.
- **If another place becomes the worst before his second is up, he falls silent at once,** and his bubble
  shows "…". He stays silent for the rest of it, even if the first place comes back. Whatever he then says
  is new, and starts a new second. A remark stays up while its own place is still the worst.
- **Three remarks never wait, and each starts the second again:** the one that goes with a verdict, the
  first on opening a scene or a routine, and the first after the children get up. A tumble silences him
  at once.

So whenever his bubble names a place, it's the one that differs most in the picture on show, and he has
caught up once the picture has been still for a second. The picture, the ring, the centimeters, the gauge,
his face and the timeline's marks keep up with every change.

## The rules that it keeps

The proofs are about the game's calculations. **For every rule below, it's only tested that the page uses
the right pose, adult and star limits, and draws and says the answer.** Other gaps are listed with their rule.

- **Limbs keep their lengths.**
  - Proved: every bone has its own length, in the stack and in a tumble. Limbs stay attached, and each
    rider sits just above the shoulders below.
  - Only tested: that the bottom child rests on the floor.
- **Joints keep their limits.**
  - Proved: no joint goes past its limits, even in a tumble. The bones meet at the angles that were set,
    and no elbow or knee folds the wrong way.
  - Only tested: that the limits are the numbers given below, and that a drag goes where it's pulled.
- **Each sleeve holds exactly one hand.**
  - Proved: each child is in the stack once, and each sleeve belongs to just one of the six hands. The
    sleeve and its glove are made from that arm.
  - Only tested: that the cloth runs from the coat to the wrist, the glove covers that hand, and the coat
    covers the other four.
- **The coat comes only from the poses.**
  - Proved: the same order, angles and sleeves always make the same coat, whichever adult is asked for.
  - Only tested: that the cloth goes once round the children, and covers them.
- **The remark is about the place that differs most.** The banker compares two outlines made of dots.
  - Proved: every garment counts. He finds the widest gap between the dots, whether it's a lump or a
    hollow, and rounds it to the nearest centimeter. His remark names the adult's end of that gap, with a
    word that suits the garment there, so a sleeve is always the arm and never the hat. Whatever he's
    saying, however long ago he began it, names the worst place in the last picture that he looked at.
  - Only tested: that he looks at each change, so that this is the picture on show. That the adult's
    shape follows his angles. That the dots trace each outline without a break, and which are hidden or
    inside the other figure. Which part of the coat he names, such as the chest or the stomach, and that
    his other words suit a lump or a hollow.
- **Each remark stays up for a second, unless another place becomes the worst.**
  - Proved: he begins a new one only once a second has passed since he began the last, apart from the three
    that never wait. Changes don't restart that second. The remark stays up while its place is the worst,
    and otherwise he's silent for the rest of it. Whenever he looks after it's up, he speaks of the picture
    as it is then. A tumble silences him at once.
  - Only tested: that he looks again as soon as the second is up. That the picture, the numbers and his
    face don't wait for him.
- **An unbalanced stack tumbles.**
  - Proved: a stack is steady just when each child's load is over its support, which for a rider is the
    shoulders below. The verdict is a tumble if it isn't steady, and otherwise has the stars that its gap earns.
  - Only tested: where the weights are, and what the floor and the chair support. That the stack falls
    1.8 seconds after it's let go, and never during a drag.
- **A later try never costs you stars.**
  - Proved: recording a try or a performance keeps the better result with its poses, and changes no other
    scene or routine. The code that forgets everything runs only after a yes in a dialog.
  - Only tested: that a still scene records the stars that its pose earned. That the browser saves just
    what was recorded, that an old save still opens, and that the dialog is the one for "Apply again".
  - Stars can still be lost in storage. If the browser can't save, the page warns, and new stars last until
    a reload. If a save is damaged, as by one pose past its limits, the page opens with no stars and no
    warning. The version from before routines drops their stars when it saves.
- **A routine moves evenly.**
  - Proved: at every moment, each angle of the children and the adult is the nearest degree to an even
    movement. Order and sleeves never change, and the first four rules above hold throughout.
  - Only tested: which three scenes each routine has, that only the three poses can be bent, and what
    Undo and "Use my best" do.
- **Getting up or leaving never takes back later work on a routine's other poses.**
  - Proved: getting up after a change keeps the order, the sleeves and the other two poses, unless it takes
    back just that change, and the fallen pose stood before it. Leaving changes nothing, unless it takes
    back just the player's last change, and that toppled the pose on show.
  - Only tested: that getting up keeps later work after an Undo too. That the children then stand, that Undo
    takes back the climb, and that a move that has just toppled them does get taken back.
- **A routine earns stars only if all 21 moments stand.**
  - Proved: the moments are played in order, and none is skipped. The first that's off balance is a tumble,
    and nothing is recorded. If all stand, the stars go by the widest gap before rounding, the earliest on a tie.
  - Only tested: that each moment's balance and gap come from its own pose and adult, and that a stopped
    performance saves nothing.
- **A rehearsed moment is the one that's performed.**
  - Proved: how a performed moment fares depends only on the routine, its three poses and the moment's
    number, so a slow device can't change it.
  - Only tested: that rehearsal gives the same picture, gap and remark, and that a performance takes about
    four seconds.

Lengths and angles are proved to within rounding, from a table of 360 directions that the build checks. A
proof says nothing of code that crashes or never ends. The one about saying yes relies on Stet's
experimental model of a page.

The `tested claim`s in game.stet, speaking.stet and dragging.stet aren't proved. In tests and development
builds, they check after each event that the gap, the verdict and the place that he names belong to the pose
on show, and that Undo knows of every finished drag. Other tests show that every scene and routine can earn
three stars.

## Choices that the brief left open

- "Differs most" is the greatest distance from a point on either outline to the other figure. The
  outlines are measured at dots 2 cm apart, so two places that are nearly as bad can be ranked either
  way. A gap is rounded to whole centimeters before it's shown or judged.
- The banker remarks all the time, and names the worst place even when he approves. After a tumble
  there's no silhouette, so he says nothing.
- A remark that never waits starts the second again even if its words are the same. Loading the page and
  "Apply again" open a scene. "Start over", "Try again" and choosing the scene that's already open don't.
  The children get up by whatever ends a tumble, such as Undo or the timeline. If his wait ends just as a
  performance's next moment is due, he speaks of that next moment.
- The near sleeve takes any child's near hand, and the far sleeve any child's far hand. Both are sewn
  on just below the top child's shoulders, and stretch from there.
- A pointer that's held down anywhere on the children's controls keeps the stack up, and so does a row
  that's been picked up by a key or a tap. A key on a slider doesn't, but each change that it makes
  starts the 1.8 seconds again.
- A touch on a child's slider counts once it's lifted or moves sideways. If it scrolls the page or is
  interrupted, the pose is as it was, with nothing to undo. While it's setting a slider, a second finger
  can set another, but can't drag in the picture.
- Each drag or key press is one step to undo, but changes made while off balance undo as one step, along
  with the move that toppled that pose.
- A child leans up to 80° either way. A shoulder swings 70° back and 180° forward, and a hip 45° back
  and 140° forward. An elbow or a knee folds up to 150°.
- A rider's two legs move together. When children change places, the poses stay with the places.
- Nothing collides. Limbs pass through each other and the furniture, and only the floor, the shoulders
  and the chair bear weight. Only the bottom child's hips, knees and feet are kept above the floor.
- Order and sleeves can be changed at any moment of a routine. If Undo changes several poses, it shows
  the nearest of them.
- After a fall in rehearsal, "Climb back up" takes back the move that caused it, as in a still scene.
  Bending just the same joints again, as by a key on a slider, counts as part of that move. If any other
  changes have come since, even while off balance, they're kept. Only the fallen pose then goes back, to
  angles that stood or else to its opening ones, and Undo takes that back.
- Leaving a routine takes back a single change that has just toppled the pose on show, unless anything has
  been changed or undone since, or a performance has just ended. Otherwise it changes nothing, whether the
  children have fallen or not. A pose that's left off balance falls when it's next shown. Leaving a still
  scene always picks the children up.
- During a performance nobody can be bent, and the main button says "Stop". Moving the timeline or
  opening the offer stops it too, but hiding the browser's tab doesn't. A slow device plays it late,
  and judges every moment.
- A moment's mark is the stars that it would earn alone, × for none, or ↓ for a tumble. A stopped
  performance leaves its marks, and going to another scene clears them.
- In a routine the counter glides between its places in the three scenes, and the props are those of the
  nearest pose. "Next scene" goes to a routine with no stars, or else to a scene with none.
- The hint lights no dot for a hollow, or between poses, where there's none to drag.
- A tumble takes the focus from the timeline and all the children's controls, but not from other buttons.
- On a short phone, the picture shrinks to leave room for his bubble above it and the sliders below. The
  bubble keeps one height, whatever he says. Below 576 pixels, as when the phone is on its side, they both
  scroll with the page.

## Known limits

- Only the best passing pose of each scene, or poses of each routine, outlast a reload. Leaving a scene
  also clears its Undo.
- The chair holds the bottom child's hips or shoulders from up to 40 cm above the seat, and a foot 6 cm
  off the floor bears weight.
- The floor doesn't stop hands or riders' legs, which can go through it when the bottom child sits there.
- The dots stay 2 cm apart. In 6,300 poses the banker's gap was within 0.6 cm of the true one, so in a
  near tie he may name the runner-up, or be out by a star.
- Past the hips' limit, the legs swing with the lean. Within one drag they come back, but after a new
  drag or a key press they stay swung, until Undo or the hips' sliders move them.
- A tapped row holds the stack up, even while a finger poses it.
- The latest pose with equal stars replaces the saved one, even if it fits worse.
- On a phone held sideways, a swipe on the picture doesn't scroll the page.
- A swipe that starts on the timeline scrolls the page, and also changes the moment on show.
- "He sees" is faint in a dark high-contrast theme.
- Touch has only been tried by emulation.

## The code

- site/src/rules/ has no vars or views. A `stack` of poses becomes a `skeleton`, which `disguise`
  dresses by rolling a ball around the children (`cloth`). `inspection` compares that with the `adult`.
  An `act` has a routine's three stacks, and a `performance` inspects each of its `moments`.
  A `draft` is an act with its Undo. `pacing` decides when the banker begins each of his `remarks`.
- site/src/ has the state: `game`, `dragging`, `seating`, `falling`, `performing`, `speaking`,
  `savings` and `sound`.
- site/src/views/ draws it, each file with its own style sheet.

The page uses Stet's look, icons, tabs, dialog, shortcuts, extra/sortable and extra/undo. It leaves
out tooltips, since a joint's name follows the nearest joint and not an element under the pointer,
and toasts, since a verdict has to stay until it's answered. extra/sortable's `dragging` isn't used
for limbs, because it makes a finger rest before it can drag. The timeline is the
browser's own slider, since widgets/range_slider is for two thumbs.
