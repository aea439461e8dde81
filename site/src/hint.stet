// Whether the children whisper what to do.
import ./game
import ./rules/levels { Level }
import ./savings

pub var is_on = starts_on(game.level)

pub fn toggle() { @is_on = not @is_on }
pub fn reset() { @is_on = starts_on(game.level) }

// Someone who hasn't yet passed the first scene is told what to do without having to ask.
fn starts_on(level: Level) -> Bool {
  level == :still(:queue) and savings.progress.stars(:queue) == 0
}
