// What the buttons and the keyboard shortcuts do. A drag that's under way would go on from a stack
// that's no longer there, so each of these puts it back first.
import widgets/shortcuts { Command, Keys }
import ./dragging
import ./game
import ./rules/children { Child }
import ./rules/levels { Level }
import ./rules/moments { MomentNumber }
import ./rules/pose { Side }
import ./rules/stack { Tier }
import ./visiting

pub type Action = undo | climb_back | start_over | use_best | face_banker | let_go | stop

// A literal would do, but the prover can't tell that it's a shortcut, and the page's claim needs
// to.
fn chord(text: Str) -> Keys { Keys.of(text) else panic("that isn't a shortcut") }

pub live keys = [
  Command { id: Action.undo, label: "Undo", keys: chord("mod+z") },
  Command { id: Action.let_go, label: "Cancel a drag", keys: chord("escape") },
  Command { id: Action.stop, label: "Stop a performance", keys: chord("escape") },
].filter(command => match command.id {
  :let_go => dragging.is_dragging
  :stop => game.is_performing
  else => true
})

pub fn run(wanted: Action) {
  was_dragging = dragging.is_dragging
  dragging.cancel()
  match wanted {
    :undo => if not was_dragging { game.step_back() }
    :climb_back => game.climb_back()
    :start_over => game.start_over()
    :use_best => if game.best_pose is some(best) { game.change(game.pose.posed_like(best)) }
    :face_banker => game.face_banker()
    :let_go => {}
    :stop => if game.is_performing { game.resume() }
  }
}

pub fn open(level: Level) {
  dragging.cancel()
  visiting.open(level)
}

pub fn show(moment: MomentNumber) {
  dragging.cancel()
  game.show(moment)
}

pub fn seat(child: Child, tier: Tier) {
  dragging.cancel()
  var next = copy game.pose
  next.seat(child, tier)
  game.change(next)
}

pub fn give_sleeve(sleeve: Side, child: Child) {
  dragging.cancel()
  var next = copy game.pose
  next.put_in_sleeve(sleeve, child)
  game.change(next)
}
