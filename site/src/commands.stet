// What the buttons and the keyboard shortcuts do. A drag that's under way would go on from a stack
// that's no longer there, so each of these puts it back first.
import widgets/shortcuts { Command }
import ./dragging
import ./game

pub type Order = undo | start_over | let_go

pub live keys = [
  Command { id: Order.undo, label: "Undo", keys: "mod+z" },
  Command { id: Order.let_go, label: "Cancel a drag", keys: "escape" },
].filter(command => command.id != :let_go or dragging.is_dragging)

pub fn run(order: Order) {
  dragging.cancel()
  match order {
    :undo => game.step_back()
    :start_over => game.change(game.scene.opening())
    :let_go => {}
  }
}
