// Follows the pointer as it hovers over the children and pulls them about.
import browser
import ./game
import ./rules/handles { Handle }
import ./rules/pose { Joint }
import ./rules/stack { Stack, Tier }
import ./rules/vector { Vector }

// How near to a handle, in centimeters, a press has to be.
const mouse_reach = 11.0
const finger_reach = 16.0

// A press is only a drag once it has moved this far, so a click bends nothing.
const slack = 0.8

// Each move pulls on the stack as it was at the press, so a joint that hits its limit on the way
// comes back unharmed. `offset` keeps the part from jumping to the pointer.
data Grip { pointer: Int, handle: Handle, start: Stack, pressed_at: Vector, offset: Vector }

var grip: Grip? = none
var hovered: Handle? = none

// The pointers that are down on a slider, the timeline or a child's row, which do their own
// dragging.
var on_controls = Set<Int>()

// The slider that one of those pointers has moved.
data Slider { tier: Tier, joint: Joint }

var sliding: Slider? = none

// The browser goes on dragging a slider that has been put back, so it's ignored until it's let go.
var abandoned: Slider? = none

pub live is_dragging = @grip is not none or @sliding is not none
pub live is_holding = @grip is not none or not @on_controls.is_empty()
pub live lit: Handle? = if @grip is some(held) { held.handle } else { @hovered }

// Once everything has been let go, each change is one that Undo knows of.
tested claim @is_holding or game.previewed is none

pub fn press(event: PointerEvent, point: Vector) {
  if event.button != 0 or @grip is not none or game.has_fallen or game.is_performing { return }

  game.resume()
  if game.cue is none { return }

  reach = if event.touch { finger_reach } else { mouse_reach }
  handle = handles.nearest(game.skeleton, point, reach) else return
  finish_slide()
  offset = handle.position(game.skeleton) - point
  @grip = Grip { pointer: event.id, handle, start: game.stack, pressed_at: point, offset }
}

pub fn move(event: PointerEvent, point: Vector) {
  held = @grip else {
    @hovered = if event.touch { none } else { handles.nearest(game.skeleton, point, mouse_reach) }
    return
  }

  if event.id != held.pointer { return }

  has_moved = point.distance_to(held.pressed_at) > slack
  game.preview(
    if has_moved {
      handles.pulled(held.start, held.handle, point + held.offset)
    } else {
      held.start
    }
  )
}

pub fn release(event: PointerEvent) {
  if @grip?.pointer != event.id { return }

  @grip = none
  game.finish_gesture()
}

pub fn interrupt(event: PointerEvent) {
  if @grip?.pointer == event.id { cancel() }
}

// Puts back whatever is being dragged.
pub fn cancel() {
  if not @is_dragging { return }

  @grip = none
  if @sliding.take() is some(slider) { @abandoned = slider }
  game.cancel_gesture()
}

pub fn leave() { @hovered = none }

// As in the picture, each move of a drag starts from the stack as it was before. A key has no
// drag, so each press of one is a whole gesture.
pub fn slide(tier: Tier, joint: Joint, degrees: Int) {
  slider = Slider { tier, joint }
  if @abandoned == slider or game.cue is none { return }
  if @grip is not none { cancel() }
  if @sliding != slider { finish_slide() }
  @sliding = slider

  var next = copy game.pose
  if joint == :lean { next.lean(tier, degrees) } else { next.turn(tier, joint, degrees) }
  game.preview(next)
  if @on_controls.is_empty() { finish_slide() }
}

fn finish_slide() {
  if @sliding.take() is not none { game.finish_gesture() }
}

fn let_go_of_controls(pointer: Int) {
  if not @on_controls.swap_remove(pointer) { return }

  finish_slide()
  @abandoned = none
}

// A row keeps its press from bubbling, so this listens on the way down. A control can be let go
// anywhere, so it's the window that listens for that.
pub fn watch_controls(panel: HTMLElement) {
  panel.on_pointerdown(
    down => if down.button == 0 { @on_controls.add(down.pointer_id) },
    capture: true,
  )
  window.on_pointerup(up => let_go_of_controls(up.pointer_id), capture: true)
  window.on_pointercancel(lost => let_go_of_controls(lost.pointer_id), capture: true)
}
