// Keeps time for a performance. A slow device makes a moment late, but never leaves it out.
import ./game

const moment_length = 200ms

task play {
  run while game.is_performing

  if Window.matches_media("(prefers-reduced-motion: reduce)") {
    while game.is_performing { game.play_on() }
    return
  }

  var due = Clock.monotonic()
  loop {
    due += moment_length
    await sleep(max(due - Clock.monotonic(), 0ms))
    game.play_on()
  }
}
