// What the buttons and the keyboard shortcuts do.
import widgets/shortcuts { Command, Keys }
import ./dragging
import ./game
import ./interview
import ./performing
import ./picture
import ./rules/children { Child }
import ./rules/levels { Level }
import ./rules/moments { MomentNumber }
import ./rules/pose { Side }
import ./rules/progress { Best }
import ./rules/stack { Stack, Tier }
import ./savings
import ./visiting

pub type Action =
  | open(Level)
  | show(MomentNumber)
  | seat(Child, Tier)
  | give_sleeve(Side, Child)
  | use_best
  | undo
  | climb_back
  | start_over
  | face_banker
  | let_go
  | stop

// A literal would do, but the prover can't tell that it's a shortcut, and the page's claim needs
// to.
fn chord(text: Str) -> Keys { Keys.of(text) else panic("that isn't a shortcut") }

pub live keys = [
  Command { id: Action.undo, label: "Undo", keys: chord("mod+z") },
  Command { id: Action.let_go, label: "Cancel a drag", keys: chord("escape") },
  Command { id: Action.stop, label: "Stop a performance", keys: chord("escape") },
].filter(command => match command.id {
  :let_go => dragging.is_under_way
  :stop => interview.is_performing
  else => true
})

// What's saved for the still scene of the pose on show.
pub live best_pose: Stack? = if game.cue is none {
  none
} else {
  savings.progress.bests.get(picture.scene)?.stack
}

// A drag that's under way would go on from a stack that's no longer there, so it's put back first.
pub fn run(wanted: Action) {
  was_dragging = dragging.is_under_way
  dragging.cancel()
  match wanted {
    :open(level) => visiting.open(level)
    :show(moment) => {
      game.show(moment)
      interview.resume()
    }
    :seat(child, tier) => change_pose(it => it.seat(child, tier))
    :give_sleeve(sleeve, child) => change_pose(it => it.put_in_sleeve(sleeve, child))
    :use_best => if @best_pose is some(best) { game.change(game.pose.posed_like(best)) }
    :undo => if not was_dragging { game.step_back() }
    :climb_back => game.climb_back()
    :start_over => game.start_over()
    :face_banker => face_banker()
    :let_go => {}
    :stop => if interview.is_performing { interview.resume() }
  }
}

fn change_pose(make_change: fn(edit Stack)) {
  var next = copy game.pose
  make_change(edit next)
  game.change(next)
}

fn face_banker() {
  match game.level {
    :still(scene) => {
      interview.rule_on_pose(picture.prospect)
      if picture.prospect is :approved(stars) {
        savings.record(scene, Best { stars, stack: picture.stack })
      }
    }
    :moving(routine) => performing.begin(routine)
  }
}
