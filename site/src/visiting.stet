// Going from one level to another. Each keeps its poses for the next visit, but not its Undo.
import ./game
import ./hint
import ./rules/act { Act }
import ./rules/levels { Level }
import ./savings

// How many times a level has been opened. Applying again may open the one that's already on show.
pub var visits = 0

var left_in = Map<Level, Act>()

pub fn open(next: Level) {
  if next == game.level { return }

  game.leave()
  @left_in[game.level] = game.act
  enter(next)
}

pub fn begin_again() {
  savings.forget()
  @left_in.clear()
  enter(:still(:queue))
}

fn enter(next: Level) {
  game.enter(next, @left_in.get(next) else savings.starting_act(next))
  @visits += 1
  hint.reset()
}
