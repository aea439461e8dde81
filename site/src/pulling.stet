// Follows the pointer as it hovers over the children and pulls them about.
import ./game
import ./interview
import ./picture
import ./rules/handles { Handle }
import ./rules/stack { Stack }
import ./rules/vector { Vector }
import ./sliding

// How near to a handle, in centimeters, a press has to be.
const mouse_reach = 11.0
const finger_reach = 16.0

// A press is only a drag once it has moved this far, so a click bends nothing.
const slack = 0.8

// Each move pulls on the stack as it was at the press, so a joint that hits its limit on the way
// comes back unharmed. `offset` keeps the part from jumping to the pointer.
data Grip { pointer: Int, handle: Handle, start: Stack, pressed_at: Vector, offset: Vector }

var grip: Grip? = none
var hovered: Handle? = none

pub live has_grip = @grip is not none
pub live lit: Handle? = if @grip is some(held) { held.handle } else { @hovered }

pub fn press(event: PointerEvent, point: Vector) {
  if event.button != 0 or @has_grip or sliding.has_moved_thumb { return }
  if interview.has_fallen or interview.is_performing { return }

  interview.resume()
  if game.cue is none { return }

  reach = if event.touch { finger_reach } else { mouse_reach }
  handle = handles.nearest(picture.skeleton, point, reach) else return
  offset = handle.position(picture.skeleton) - point
  @grip = Grip { pointer: event.id, handle, start: picture.stack, pressed_at: point, offset }
}

pub fn move(event: PointerEvent, point: Vector) {
  held = @grip else {
    @hovered = if event.touch {
      none
    } else {
      handles.nearest(picture.skeleton, point, mouse_reach)
    }

    return
  }

  if event.id != held.pointer { return }

  has_moved = point.distance_to(held.pressed_at) > slack
  game.preview(
    if has_moved {
      handles.pulled(held.start, held.handle, point + held.offset)
    } else {
      held.start
    }
  )
}

pub fn release(event: PointerEvent) {
  if @grip?.pointer != event.id { return }

  @grip = none
  if game.previewed is some(pulled) { game.change(pulled) }
}

pub fn interrupt(event: PointerEvent) {
  if @grip?.pointer == event.id { cancel() }
}

pub fn cancel() {
  if @grip.take() is not none { game.cancel_preview() }
}

pub fn leave() { @hovered = none }
