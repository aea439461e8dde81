# Three Children, One Coat

Maud, Otis and Pip need a mortgage. Pose them so that the coat over them has the outline of a
respectable adult, through seven still scenes at the bank, and three routines in which they have to
move. Mr. Farthing remarks on the most suspicious place, and a stack that's off balance tumbles out.

It's a web page of HTML and SVG, written in Stet. Stet's pages are experimental, and this one has
only been tried in Chromium.

    stet run --watch    # serves it at http://127.0.0.1:8080
    stet test           # runs the tests, which need Chromium and Node 22.15 or later
    stet prove          # proves the claims
    stet release        # writes the site to site/dist

## How to play

- **Fit the blue dotted line.** Drag a dot to bend a limb, or a head to lean. Red hatching is too
  much coat, and blue is too little. Each child also has a tab of sliders, which work by keyboard.
- **Restack the children** by dragging their rows, and choose whose hand is in each sleeve. Otis has
  the longest arms, and Maud the longest legs and the strongest shoulders.
- **Keep your balance.** The gauge on the floor shows the weight over the shoes. Nobody falls while
  you're dragging, whether it's a child, a slider or a row, and after you let go there are 1.8 seconds
  to put things right.
- **Face the banker.** A widest gap of up to 12 cm earns one star, 9 cm two and 6 cm three. Pass all
  seven scenes, in any order, for an offer. The more stars, the lower its rate.

Ctrl+Z undoes a move, and Escape cancels a drag. The browser keeps each scene's best pose. While Hint
is on and nothing is hovered or held, the dot nearest a lump's ring is lit and named. On a phone, the
picture stays in view above the sliders. A tumble moves the focus from a slider to "Climb back up".

### Routines

The greeting (queue, handshake, bow), the signature (queue, oath, pen) and the getaway (bow, queue,
exit) are open from the start.

- **Set three poses,** at moments 0, 10 and 20. Between them every angle of the children and the adult
  moves evenly, to the nearest degree, with halves going to the greater number. One order and one
  choice of sleeves serve the whole routine.
- **Rehearse** any of the 21 moments on the timeline. Only the three poses can be bent, and only they
  teeter and fall. Undo covers the whole routine and shows the pose that it changed, and Start over
  resets all three. "Use my best" copies the angles saved for that pose's still scene, place by place.
- **Face the banker,** and the moments play in about four seconds, or at once under reduced motion. The
  children tumble at the first that's off balance. Otherwise he judges the widest gap of all, compared
  before rounding, and the earliest on a tie. Up to 15 cm earns one star, 12 cm two and 9 cm three.
  The timeline marks how each played moment fared, until the routine changes.
- **Escape, any change or leaving stops a performance,** with no verdict and nothing saved. "Try again"
  and "Climb back up" after one keep all three poses.

Each routine keeps its best stars and the poses that earned them. The offer shows those stars, but
neither needs them nor counts them in its rate. "Apply again" forgets them too.

### Mr. Farthing's remarks

- **He begins a new remark at most once a second,** in still scenes, in rehearsal and in a performance,
  with or without reduced motion. A remark is new if any word differs from the last one that he made.
  Silence isn't a remark.
- **A new one begins at once if that second has passed.** Otherwise it waits for the rest of it, and
  further changes don't lengthen the wait. Nothing queues up: he then speaks of the picture as it is, so
  he skips some moments of a performance.
- **Three remarks never wait, and each starts the second again:** the one that goes with a verdict, the
  first on opening a scene or a routine, and the first after the children get up. A tumble silences him
  at once.

So each remark is about the place that differs most when he begins it, and he has caught up once the
picture has been still for a second. The picture, the ring, the centimeters, the gauge, his face and the
timeline's marks keep up with every change.

## The rules that it keeps

| Rule | Proved | Only tested |
|-|-|-|
| Limbs keep their lengths | In every pose, and while tumbling, each spine, neck and bone of an arm or leg has its own length, to within rounding, and each limb is attached at the shoulders or hips. In the stack, each rider's hips are just above the shoulders below. | That the bottom child rests on the floor, and that the drawing follows those points. |
| Joints keep their limits | No pose has a joint outside its limits. In the skeleton, each spine leans by the pose's angle, and each shoulder, elbow, hip and knee makes the pose's angle between its two bones, to within rounding. A tumbling child keeps the limits too. Judged by their points, no elbow or knee folds the wrong way. | That the limits are the numbers given below, and that a drag goes where it's pulled. |
| Each sleeve holds exactly one hand | Exactly one of the six hands is assigned to each sleeve, and each child is in the stack once. Each sleeve is made from the coat's seam and its wearer's arm, and its glove is made at that arm's hand. | That the cloth really runs from the seam to the wrist, that the glove's shape is round that hand, and that the coat covers the other four hands. |
| The coat comes only from the poses | Two stacks with the same order, angles and sleeves get identical outfits. The code that dresses them can't reach an adult or a scene's posture, which the compiler checks. | That the page dresses the stack that it shows, and draws that outfit. That the cloth goes once round the children, and covers them. |
| The remark is about the place that differs most | Every garment is in the silhouette, under its own name. An outline has just those dots of the garments' edges that aren't more than 2 mm inside another garment. The gap that's found is the widest from a dot that's outside the other figure to that figure's nearest dot, whether it's a lump or a hollow, and is rounded to the nearest centimeter. It's named for the adult's end of it, with a word that suits the garment there, so a sleeve is always the arm and never the hat. A remark names the place of the finding that it's given. | Spacing dots along an edge and telling whether a point is in a shape, against a model that measures the drawn shapes, and that an outline has no break. Which of the coat's seven parts a point is on, against a model of the adult's anatomy, at every dot of every scene. That the rest of the remark suits a lump or a hollow, and that the page shows it once its wait is over. |
| He can be read | Given the time and the remark that the picture calls for, he begins one just when it's one of the three that never wait, or it's new and a second has passed since he last began one. It's always the picture's own remark, and nothing else moves the start of that second. A tumble silences him at once. If the picture stays as it is, his wait is at most a second, and when he looks again he says its remark. | That the page tells him of each change, verdict and opening, wakes him when the wait ends, and shows what he says. That the picture, the numbers and his face don't wait for him. |
| An unbalanced stack tumbles | A stack is steady just when all three weights are over their supports, and a rider's support is the grip of the shoulders below. Given that and the widest gap, the verdict is a tumble just when it isn't steady, and otherwise has the stars listed above. | Where each weight is, and what the floor and the chair support, against a model of weights and pivots. That the stack falls 1.8 seconds after it's let go, and not while the picture, a slider or a row is being dragged. |
| Stars aren't lost | Recording a try never lowers a scene's stars, or changes another scene's, and keeps the pose that earned them. The same goes for a routine's performance, and neither kind touches the other's stars. Nothing saves through Stet's storage but the four functions that record a try, record a performance, mute the sound and forget everything, and the last is only called after a yes in a dialog. | That recording a try or a performance saves that result and nothing else, that an old save still opens, and which dialog asks. |
| A routine moves evenly | At every moment, each angle of the children and the adult is the nearest degree to an even movement, with halves going to the greater number. Order and sleeves are the same throughout. Each moment is a stack like any other, so the first four rows hold of it. | Which three scenes each routine has, that only the three poses can be bent, and what Undo and "Use my best" do. |
| A routine earns stars only if all 21 moments stand | Given each moment's balance and gap, the verdict is a tumble just when one is off balance, and is at the first such moment. Otherwise it's about the widest gap before rounding, the earliest on a tie, and has the stars listed above. Recording a performance keeps nothing unless all 21 stand. | That each moment's balance and gap are those of its own stack and figure. That the page then shows the judged moment with its remark, and that a stopped performance saves nothing. |
| A rehearsed moment is the one that's performed | A performance takes the moments in order from 0, and leaves none out. How each fares depends only on the routine, its poses and the moment's number. | That the page draws the same coat, dotted line and ruler for a moment either way, also at one frame a second, and that each remark he begins is that moment's rehearsed one. That it takes about four seconds. |

Some things are checked in other ways:

- The proofs about bones rest on a table of 360 directions. The build checks that each is one unit
  long, and that they add up as angles do.
- A saved pose is checked against the joints' limits as it's read, and a routine's three poses are
  checked for having one order and one choice of sleeves.
- The rules are proved of what they're given. Five tested claims in game.stet check that the page
  gives them its own stack and figure, that a verdict is always that of the pose on show, that a still
  scene stays still, and that a performed moment has the gap and balance that the page shows. They
  run after each event in tests and development builds, and aren't proved. Nor is the one in
  dragging.stet, that every drag has reached Undo once nothing is held.
- A proof says nothing of a call that panics or never ends. The one about saying yes rests on
  Stet's experimental model of a page.

A test also plays the whole interview with the pointer, and gets three stars in every scene.
Another shows that each routine can earn three stars too.

## Choices that the brief left open

- "Differs most" is the greatest distance from a point on either outline to the other figure. The
  outlines are measured at dots 2 cm apart, so two places that are nearly as bad can be ranked either
  way. A gap is rounded to whole centimeters before it's shown or judged.
- The banker remarks all the time, and names the worst place even when he approves. After a tumble
  there's no silhouette, so he says nothing.
- A remark that never waits starts the second again even if its words are the same. Loading the page and
  "Apply again" open a scene. "Start over", "Try again" and choosing the scene that's already open don't.
  The children get up by whatever ends a tumble, such as Undo or the timeline. If his wait ends just as a
  performance's next moment is due, he speaks of that next moment.
- The near sleeve takes any child's near hand, and the far sleeve any child's far hand. Both are sewn
  on just below the top child's shoulders, and stretch from there.
- A pointer that's held down anywhere on the children's controls keeps the stack up, and so does a row
  that's been picked up by a key or a tap. A key on a slider doesn't, but each change that it makes
  starts the 1.8 seconds again, and is one step to undo.
- A child leans up to 80° either way. A shoulder swings 70° back and 180° forward, and a hip 45° back
  and 140° forward. An elbow or a knee folds up to 150°.
- A rider's two legs move together. When children change places, the poses stay with the places.
- Nothing collides. Limbs pass through each other and the furniture, and only the floor, the shoulders
  and the chair bear weight. Only the bottom child's hips, knees and feet are kept above the floor.
- Order and sleeves can be changed at any moment of a routine. If Undo changes several poses, it shows
  the nearest of them.
- After a fall in rehearsal, "Climb back up" takes back the move that caused it, as in a still scene.
  A pose can also be left off balance, and then falls when it's next shown. If other changes have come
  since, they're kept, and only that pose goes back to angles that stood, or else to its opening ones.
- During a performance nobody can be bent, and the main button says "Stop". Moving the timeline or
  opening the offer stops it too, but hiding the browser's tab doesn't. A slow device plays it late,
  and judges every moment.
- A moment's mark is the stars that it would earn alone, × for none, or ↓ for a tumble. A stopped
  performance leaves its marks, and going to another scene clears them.
- In a routine the counter glides between its places in the three scenes, and the props are those of the
  nearest pose. "Next scene" goes to a routine with no stars, or else to a scene with none.
- The hint lights no dot for a hollow, or between poses, where there's none to drag.
- A tumble takes the focus from the timeline and all the children's controls, but not from other buttons.
- On a short phone, the picture shrinks to leave room for the sliders. Below 576 pixels, as when the
  phone is on its side, it scrolls with the page.

The owner was asked about these five, and chose to leave them as they are:

- Only the best passing pose of each scene, or poses of each routine, outlast a reload. Leaving a scene
  also clears its Undo.
- The chair holds the bottom child's hips or shoulders from up to 40 cm above the seat, and a foot 6 cm
  off the floor bears weight.
- The floor doesn't stop hands or riders' legs, which can go through it when the bottom child sits there.
- The dots stay 2 cm apart. In 6,300 poses the banker's gap was within 0.6 cm of the true one, so in a
  near tie he may name the runner-up, or be out by a star.
- Past the hips' limit, the legs swing with the lean. Within one drag they come back, but after a new
  drag or a key press they stay swung, until Undo or the hips' sliders move them.

## The code

- site/src/rules/ has no vars or views. A `stack` of poses becomes a `skeleton`, which `disguise`
  dresses by rolling a ball around the children (`cloth`). `inspection` compares that with the `adult`.
  An `act` has a routine's three stacks, and a `performance` inspects each of its `moments`.
  `pacing` decides when the banker begins each of his `remarks`.
- site/src/ has the state: `game`, `dragging`, `seating`, `falling`, `performing`, `speaking`,
  `savings` and `sound`.
- site/src/views/ draws it, each file with its own style sheet.

The page uses Stet's look, icons, tabs, dialog, shortcuts, extra/sortable and extra/undo. It leaves
out tooltips, since a joint's name follows the nearest joint and not an element under the pointer,
and toasts, since a verdict has to stay until it's answered. extra/sortable's `dragging` isn't used
for limbs, because it makes a finger rest before it can drag. The timeline is the
browser's own slider, since widgets/range_slider is for two thumbs.
