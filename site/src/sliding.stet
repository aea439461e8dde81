// Follows the pointers and keys that set the children's sliders.
import browser
import ./game
import ./pulling
import ./rules/pose { Joint }
import ./rules/stack { Stack, Tier }
import ./rules/vector { Vector, at }

// A finger is only dragging a slider once it has moved this many pixels sideways.
const finger_slack = 8.0

data Slider { tier: Tier, joint: Joint }

// How far a press on a slider has got. `degrees` is none until the browser has moved the thumb.
type State =
  // The browser moves the thumb to a finger as soon as it lands, even if it has come to scroll. So
  // that only counts if it's then dragged or lifted.
  | landed(degrees: Int?)
  // The picture follows the thumb.
  | dragged(degrees: Int?)
  // The browser goes on dragging a slider that has been put back, so that's ignored.
  | put_back
  // The browser has taken the finger for scrolling. If it goes diagonally, it drags the slider too,
  // so all of them are ignored.
  | scrolling

data Slide { slider: Slider, landed_at: Vector, state: State }

// Each pointer that has gone down on a slider has one.
var slides = Map<Int, Slide>()

pub live has_moved_thumb = @slides.any((_, held) => held.degrees() is not none)

fn Slide.degrees(self) -> Int? {
  match @state {
    :landed(degrees) | :dragged(degrees) => degrees
    :put_back | :scrolling => none
  }
}

fn Slider.set(self, edit stack: Stack, degrees: Int) {
  if @joint == :lean { stack.lean(@tier, degrees) } else { stack.turn(@tier, @joint, degrees) }
}

// The browser only reports a move away from the thumb, so that has to stay under the finger.
pub fn thumb(tier: Tier, joint: Joint) -> Int? {
  @slides.values().first_where(held => held.slider == Slider { tier, joint })?.degrees()
}

pub fn press(event: PointerEvent, tier: Tier, joint: Joint) {
  if event.button != 0 { return }

  @slides[event.id] = Slide {
    slider: Slider { tier, joint },
    landed_at: at(event.client_x, event.client_y),
    state: if event.touch or event.pen { :landed(none) } else { :dragged(none) },
  }
}

fn move(pointer: Int, point: Vector) {
  held = @slides.get(pointer) else return
  :landed(degrees) = held.state else return
  travel = point - held.landed_at
  if travel.x.abs() <= max(travel.y.abs(), finger_slack) { return }

  @slides[pointer].state = :dragged(degrees)
  if degrees is not none { preview() }
}

// The browser has moved a thumb. That wins over any drag in the picture.
pub fn slide(tier: Tier, joint: Joint, degrees: Int) {
  if game.cue is none or @slides.any((_, held) => held.state is :scrolling) { return }

  slider = Slider { tier, joint }
  pointer = @slides.keys().first_where(id => @slides[id].slider == slider)
  match pointer.map(id => (id, @slides[id].state)) {
    some((id, :landed(_))) => @slides[id].state = :landed(degrees)
    some((id, :dragged(_))) => @slides[id].state = :dragged(degrees)
    some((_, :put_back | :scrolling)) => return

    // A key has no drag, so each press of one is a whole move.
    none => settle(slider, degrees)
  }

  pulling.cancel()
  preview()
}

fn release(pointer: Int) {
  held = @slides.swap_remove(pointer) else return
  settle(held.slider, held.degrees() else return)
  preview()
}

fn interrupt(pointer: Int) {
  held = @slides.get(pointer) else return
  degrees = held.degrees()
  @slides[pointer].state = :scrolling
  if degrees is not none { preview() }
}

pub fn end_scroll() { @slides.retain((_, held) => held.state is not :scrolling) }

pub fn cancel() {
  if not @has_moved_thumb { return }

  for _, edit held in @slides {
    if held.degrees() is not none { held.state = :put_back }
  }

  game.cancel_preview()
}

// Makes one slider's move a step of its own, whatever other fingers are doing.
fn settle(slider: Slider, degrees: Int) {
  var next = copy game.pose
  slider.set(edit next, degrees)
  game.change(next)
}

// As in the picture, each move of a drag starts from the stack as it was before.
fn preview() {
  var next = copy game.pose
  for _, held in @slides {
    if held.state is :dragged(some(degrees)) { held.slider.set(edit next, degrees) }
  }

  if next == game.pose { game.cancel_preview() } else { game.preview(next) }
}

fn end_touch(event: TouchEvent) {
  if event.touches.is_empty() { end_scroll() }
}

// A slider can be let go anywhere, so it's the window that listens for that.
pub fn watch(panel: HTMLElement) {
  panel.on_pointermove(moved => move(moved.pointer_id, at(moved.client_x, moved.client_y)))
  window.on_pointerup(up => release(up.pointer_id), capture: true)
  window.on_pointercancel(lost => interrupt(lost.pointer_id), capture: true)
  window.on_touchend(ended => end_touch(ended), capture: true)
  window.on_touchcancel(ended => end_touch(ended), capture: true)
}
