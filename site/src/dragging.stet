// Follows the pointer as it hovers over the children and pulls them about.
import ./game
import ./rules/handles { Handle }
import ./rules/stack { Stack }
import ./rules/vector { Vector }

// How near to a handle, in centimeters, a press has to be.
const mouse_reach = 11.0
const finger_reach = 16.0

// A press is only a drag once it has moved this far, so a click bends nothing.
const slack = 0.8

// Each move pulls on the stack as it was at the press, so a joint that hits its limit on the way
// comes back unharmed. `offset` keeps the part from jumping to the pointer.
data Grip { pointer: Int, handle: Handle, start: Stack, pressed_at: Vector, offset: Vector }

var grip: Grip? = none
var hovered: Handle? = none

pub live is_dragging = @grip is not none
pub live lit: Handle? = if @grip is some(held) { held.handle } else { @hovered }

pub fn press(event: PointerEvent, point: Vector) {
  if event.button != 0 or @grip is not none or game.has_fallen { return }

  game.resume()
  reach = if event.touch { finger_reach } else { mouse_reach }
  handle = handles.nearest(game.skeleton, point, reach) else return
  game.finish_gesture()
  offset = handle.position(game.skeleton) - point
  @grip = Grip { pointer: event.id, handle, start: game.stack, pressed_at: point, offset }
}

pub fn move(event: PointerEvent, point: Vector) {
  held = @grip else {
    @hovered = if event.touch { none } else { handles.nearest(game.skeleton, point, mouse_reach) }
    return
  }

  if event.id != held.pointer { return }

  has_moved = point.distance_to(held.pressed_at) > slack
  game.preview(
    if has_moved {
      handles.pulled(held.start, held.handle, point + held.offset)
    } else {
      held.start
    }
  )
}

pub fn release(event: PointerEvent) {
  if @grip?.pointer != event.id { return }

  @grip = none
  game.finish_gesture()
}

pub fn interrupt(event: PointerEvent) {
  if @grip?.pointer == event.id { cancel() }
}

// Puts back whatever is being dragged.
pub fn cancel() {
  if @grip.take() is not none { game.cancel_gesture() }
}

pub fn leave() { @hovered = none }
