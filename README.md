# Three Children, One Coat

Maud, Otis and Pip need a mortgage. Pose them so that the coat over them has the outline of a
respectable adult, through seven scenes at the bank. Mr. Farthing remarks on the most suspicious
place, and a stack that's off balance tumbles out.

It's a web page of HTML and SVG, written in Stet. Stet's pages are experimental, and this one has
only been tried in Chromium.

    stet run --watch    # serves it at http://127.0.0.1:8080
    stet test           # runs the tests, which need Chromium and Node 22.15 or later
    stet prove          # proves the claims
    stet release        # writes the site to site/dist

## How to play

- **Fit the blue dotted line.** Drag a dot to bend a limb, or a head to lean. Red hatching is too
  much coat, and blue is too little. Each child also has a tab of sliders, which work by keyboard.
- **Restack the children** by dragging their rows, and choose whose hand is in each sleeve. Otis has
  the longest arms, and Maud the longest legs and the strongest shoulders.
- **Keep your balance.** The gauge on the floor shows the weight over the shoes. Nobody falls while
  you're dragging, and after you let go there are 1.8 seconds to put things right.
- **Face the banker.** A widest gap of up to 12 cm earns one star, 9 cm two and 6 cm three. Pass all
  seven scenes, in any order, for an offer. The more stars, the lower its rate.

Ctrl+Z undoes a move, and Escape cancels a drag. The browser keeps each scene's best pose.

## The rules that it keeps

| Rule | Proved | Only tested |
|-|-|-|
| Limbs keep their lengths | In every pose, and while tumbling, each spine and each bone of an arm or leg is that child's length, to within rounding, and each limb is attached at the shoulders or hips. This rests on a table of 360 directions, which is checked as the page is built. | That the drawing follows those points. |
| Joints keep their limits | No pose has a joint outside its limits, and no elbow or knee angle is backwards. A saved pose is checked as it's read. | That an angle bends the drawn limb the right way, and that a drag goes where it's pulled. |
| Each sleeve holds exactly one hand | Exactly one of the six hands is assigned to each sleeve, and each child is in the stack once. | That the sleeve is drawn round that arm, and the coat over the other hands. |
| The coat comes only from the poses | Nothing. It holds by construction: `dress` is given the stack alone, which is the order, the angles and the sleeves. | That two scenes draw the same coat for the same pose, and that the cloth covers the children. |
| The remark is about the place that differs most | Given both outlines as dots, and which dots are outside the other figure, the gap that's chosen is the widest of all, whether it's a lump or a hollow. A remark names the place of the finding that it's given. | Making the dots and telling which are outside, against a model that measures the drawn shapes. Naming the part of the adult that a gap touches. |
| An unbalanced stack tumbles | Given whether the stack is steady and its widest gap, the verdict is a tumble just when it isn't steady, and otherwise has the stars listed above. | Working out the balance, and falling on time. |
| Stars aren't lost | Recording a try never lowers a scene's stars, or changes another scene's. | Saving them. |

A test also plays the whole interview with the pointer, and gets three stars in every scene.

## Choices that the brief left open

- "Differs most" is the greatest distance from a point on either outline to the other figure. The
  outlines are measured at dots 2 cm apart, so two places that are nearly as bad can be ranked either
  way. A gap is rounded to whole centimeters before it's shown or judged.
- The banker remarks all the time, and names the worst place even when he approves. After a tumble
  there's no silhouette, so he says nothing.
- The near sleeve takes any child's near hand, and the far sleeve any child's far hand.
- A child leans up to 80° either way. A shoulder swings 70° back and 180° forward, and a hip 45° back
  and 140° forward. An elbow or a knee folds up to 150°.
- A rider's two legs move together. When children change places, the poses stay with the places.
- Nothing collides. Limbs pass each other and the furniture, and only the floor, the shoulders and
  the chair bear weight.

## The code

- site/src/rules/ has no vars or views. A `stack` of poses becomes a `skeleton`, which `disguise`
  dresses by rolling a ball around the children (`cloth`). `inspection` compares that with the `adult`.
- site/src/ has the state: `game`, `dragging`, `falling`, `savings` and `sound`.
- site/src/views/ draws it, each file with its own style sheet.

The page uses Stet's look, icons, tabs, dialog, shortcuts, extra/sortable and extra/undo. It leaves
out tooltips, since a joint's name follows the nearest joint and not an element under the pointer,
and toasts, since a verdict has to stay until it's answered. extra/sortable's `dragging` isn't used
for limbs, because it makes a finger rest before it can drag.
