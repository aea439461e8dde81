// Notices whether a pointer is down on the controls: a slider, a child's row or the timeline.
import browser
import ./sliding

var pointers = Set<Int>()

pub live are_pressed = not @pointers.is_empty()

// A row keeps its press from bubbling, so this listens on the way down. A control can be let go
// anywhere, so it's the window that listens for that.
pub fn watch(panel: HTMLElement) {
  panel.on_pointerdown(down => press(down.pointer_id, down.button), capture: true)
  window.on_pointerup(up => release(up.pointer_id), capture: true)
  window.on_pointercancel(lost => release(lost.pointer_id), capture: true)
}

fn press(pointer: Int, button: Int) {
  // A new press shows that any scroll is over, even if the end of its touch was never heard.
  sliding.end_scroll()
  if button == 0 { @pointers.add(pointer) }
}

fn release(pointer: Int) { _ = @pointers.swap_remove(pointer) }
