// Follows the pointer as it hovers over the children and pulls them about.
import browser
import ./game
import ./interview
import ./picture
import ./rules/handles { Handle }
import ./rules/pose { Joint }
import ./rules/stack { Stack, Tier }
import ./rules/vector { Vector, at }

// How near to a handle, in centimeters, a press has to be.
const mouse_reach = 11.0
const finger_reach = 16.0

// A press is only a drag once it has moved this far, so a click bends nothing.
const slack = 0.8

// A finger is only dragging a slider once it has moved this many pixels sideways.
const finger_slack = 8.0

// Each move pulls on the stack as it was at the press, so a joint that hits its limit on the way
// comes back unharmed. `offset` keeps the part from jumping to the pointer.
data Grip { pointer: Int, handle: Handle, start: Stack, pressed_at: Vector, offset: Vector }

var grip: Grip? = none
var hovered: Handle? = none

// The pointers that are down on a slider, the timeline or a child's row, which do their own
// dragging.
var on_controls = Set<Int>()

data Slider { tier: Tier, joint: Joint }

// A pointer that's down on a slider. The browser moves a slider to a finger as soon as it lands,
// even if it has come to scroll. So `degrees` only counts once it's dragged or lifted.
data Slide {
  slider: Slider,
  landed_at: Vector,
  is_dragged: Bool,
  degrees: Int? = none,

  // The browser goes on dragging a slider that has been put back, so it's ignored until it's let
  // go.
  is_abandoned: Bool = false,
}

var slides = Map<Int, Slide>()

// The browser has taken a finger for scrolling. If it goes diagonally, it drags the slider too.
var is_scrolling = false

pub live is_dragging = @grip is not none or @slides.any((_, held) => held.degrees is not none)
pub live is_holding = @grip is not none or not @on_controls.is_empty()
pub live lit: Handle? = if @grip is some(held) { held.handle } else { @hovered }

// Once everything has been let go, each change is one that Undo knows of.
tested claim @is_holding or game.previewed is none

pub fn press(event: PointerEvent, point: Vector) {
  if event.button != 0 or @is_dragging or interview.has_fallen or interview.is_performing { return }

  interview.resume()
  if game.cue is none { return }

  reach = if event.touch { finger_reach } else { mouse_reach }
  handle = handles.nearest(picture.skeleton, point, reach) else return
  offset = handle.position(picture.skeleton) - point
  @grip = Grip { pointer: event.id, handle, start: picture.stack, pressed_at: point, offset }
}

pub fn move(event: PointerEvent, point: Vector) {
  held = @grip else {
    @hovered = if event.touch {
      none
    } else {
      handles.nearest(picture.skeleton, point, mouse_reach)
    }

    return
  }

  if event.id != held.pointer { return }

  has_moved = point.distance_to(held.pressed_at) > slack
  game.preview(
    if has_moved {
      handles.pulled(held.start, held.handle, point + held.offset)
    } else {
      held.start
    }
  )
}

pub fn release(event: PointerEvent) {
  if @grip?.pointer != event.id { return }

  @grip = none
  if game.previewed is some(pulled) { game.change(pulled) }
}

pub fn interrupt(event: PointerEvent) {
  if @grip?.pointer == event.id { cancel() }
}

// Puts back whatever is being dragged.
pub fn cancel() {
  if not @is_dragging { return }

  @grip = none
  for _, edit held in @slides {
    if held.degrees.take() is not none { held.is_abandoned = true }
  }

  game.cancel_preview()
}

pub fn leave() { @hovered = none }

pub fn press_slider(event: PointerEvent, tier: Tier, joint: Joint) {
  if event.button != 0 { return }

  @slides[event.id] = Slide {
    slider: Slider { tier, joint },
    landed_at: at(event.client_x, event.client_y),
    is_dragged: not (event.touch or event.pen),
  }
}

fn move_on_slider(pointer: Int, point: Vector) {
  held = @slides.get(pointer) else return
  travel = point - held.landed_at
  if held.is_dragged or travel.x.abs() <= max(travel.y.abs(), finger_slack) { return }

  @slides[pointer].is_dragged = true
  if held.degrees is not none { show_slides() }
}

// The browser only reports a move away from the thumb, so that has to stay under the finger.
pub fn thumb(tier: Tier, joint: Joint) -> Int? {
  @slides.values().first_where(held => held.slider == Slider { tier, joint })?.degrees
}

// A key has no drag, so each press of one is a whole gesture.
pub fn slide(tier: Tier, joint: Joint, degrees: Int) {
  if @is_scrolling or game.cue is none { return }

  slider = Slider { tier, joint }
  pointer = @slides.keys().first_where(id => @slides[id].slider == slider)
  if pointer is some(id) and @slides[id].is_abandoned { return }
  if @grip is not none { cancel() }
  if pointer is some(id) { @slides[id].degrees = degrees } else { settle(slider, degrees) }
  show_slides()
}

fn Slider.set(self, edit stack: Stack, degrees: Int) {
  if @joint == :lean { stack.lean(@tier, degrees) } else { stack.turn(@tier, @joint, degrees) }
}

// Makes one slider's move a step of its own, whatever other fingers are doing.
fn settle(slider: Slider, degrees: Int) {
  var next = copy game.pose
  slider.set(edit next, degrees)
  game.change(next)
}

// As in the picture, each move of a drag starts from the stack as it was before.
fn show_slides() {
  var next = copy game.pose
  for _, held in @slides {
    if held.is_dragged and held.degrees is some(degrees) { held.slider.set(edit next, degrees) }
  }

  if next == game.pose { game.cancel_preview() } else { game.preview(next) }
}

fn let_go_of_controls(pointer: Int, is_lifted: Bool) {
  if not @on_controls.swap_remove(pointer) { return }

  held = @slides.swap_remove(pointer) else return
  if not is_lifted { @is_scrolling = true }
  degrees = held.degrees else return
  if is_lifted { settle(held.slider, degrees) }
  show_slides()
}

fn end_touch(event: TouchEvent) {
  if event.touches.is_empty() { @is_scrolling = false }
}

// A row keeps its press from bubbling, so this listens on the way down. A control can be let go
// anywhere, so it's the window that listens for that.
pub fn watch_controls(panel: HTMLElement) {
  panel.on_pointerdown(down => {
    @is_scrolling = false
    if down.button == 0 { @on_controls.add(down.pointer_id) }
  }, capture: true)

  panel.on_pointermove(
    moved => move_on_slider(moved.pointer_id, at(moved.client_x, moved.client_y))
  )
  window.on_pointerup(up => let_go_of_controls(up.pointer_id, true), capture: true)
  window.on_pointercancel(lost => let_go_of_controls(lost.pointer_id, false), capture: true)
  window.on_touchend(ended => end_touch(ended), capture: true)
  window.on_touchcancel(ended => end_touch(ended), capture: true)
}
