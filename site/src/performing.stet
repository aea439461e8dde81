// Plays a routine for the banker. A slow device makes a moment late, but never leaves it out.
import ./game
import ./interview
import ./picture
import ./rules/performance { Glimpse, Performance }
import ./rules/routines { Routine }
import ./savings

const moment_length = 200ms

// A performance is of this routine and these poses, and each moment fares just as it's rehearsed.
tested claim if interview.performance is some(latest) {
  game.level == :moving(latest.routine)
    and latest.act == game.act
    and (game.moment > latest.moment()
      or latest.played[game.moment]
        == Glimpse { is_steady: picture.balance.is_steady(), finding: picture.finding })
}

pub fn begin(routine: Routine) { follow(Performance(routine, game.act)) }

task play {
  run while interview.is_performing

  if Window.matches_media("(prefers-reduced-motion: reduce)") {
    while interview.is_performing { play_on() }
    return
  }

  var due = Clock.monotonic()
  loop {
    due += moment_length
    await sleep(max(due - Clock.monotonic(), 0ms))
    play_on()
  }
}

// Plays the next moment, or gives the verdict once the last has been seen.
fn play_on() {
  if not interview.is_performing { return }

  var next = interview.performance else panic("a change stops a performance as it drops it")
  if next.is_over() { return conclude(next) }

  next.advance()
  follow(next)
}

fn follow(take latest: Performance) {
  interview.watch(latest)
  game.show(latest.moment())
  if latest.has_tumbled() { conclude(latest) }
}

fn conclude(whole: Performance) {
  outcome = whole.outcome()
  game.show(outcome.moment)
  interview.rule_on_performance(outcome.verdict)
  if outcome.verdict is :approved(_) { savings.record_routine(whole) }
}
