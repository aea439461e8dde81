// Whether the player is posing the children, they're performing, or the banker has ruled.
import ./rules/act { Act }
import ./rules/levels { Level }
import ./rules/performance { Performance }
import ./rules/verdict { Verdict }

// A verdict is on the pose on show, or on a whole performance.
type Phase = posing | performing | judged(Verdict) | performed(Verdict)

var phase = Phase.posing

// The latest performance, as far as it got, until the routine changes.
pub var performance: Performance? = none

pub live is_posing = @phase is :posing
pub live is_performing = @phase is :performing
pub live has_performed = @phase is :performed(_)

pub live ruling: Verdict? = match @phase {
  :judged(verdict) | :performed(verdict) => verdict
  :posing | :performing => none
}

pub live has_fallen = @ruling is some(:tumbled)

pub fn resume() { @phase = :posing }
pub fn rule_on_pose(verdict: Verdict) { @phase = :judged(verdict) }
pub fn rule_on_performance(verdict: Verdict) { @phase = :performed(verdict) }

pub fn watch(take latest: Performance) {
  @performance = latest
  @phase = :performing
}

// Any change goes back to posing. A performance of other poses is forgotten for good, so Undo
// doesn't bring its marks back.
pub fn notice_change(level: Level, act: Act) {
  if @performance is some(latest) and (level != :moving(latest.routine) or act != latest.act) {
    @performance = none
  }

  resume()
}
