// Gravity. A stack that's off balance teeters for a moment once nobody is holding it, and then
// falls. Between a routine's poses it doesn't.
import ./controls
import ./game
import ./interview
import ./picture
import ./pulling
import ./seating

const time_to_rescue = 1800ms
const fall_milliseconds = 850.0

// This runs from 0 to 1 as the children fall.
pub var progress = 0.0

// Whatever the player has hold of keeps the stack up, whether or not it has moved.
pub live is_held_up = pulling.has_grip or controls.are_pressed or seating.is_row_lifted

pub live is_teetering = interview.is_posing
  and game.cue is not none
  and not picture.balance.is_steady()
  and not @is_held_up

task teeter {
  run while @is_teetering
  restart on picture.stack, game.moment

  await sleep(time_to_rescue)
  interview.rule_on_pose(:tumbled)
}

task fall {
  restart on interview.has_fallen

  @progress = 0.0
  if not interview.has_fallen { return }
  if Window.matches_media("(prefers-reduced-motion: reduce)") { @progress = 1.0 }

  start = await Window.next_frame()
  while @progress < 1.0 {
    now = await Window.next_frame()
    @progress = min((now - start) / fall_milliseconds, 1.0)
  }
}
