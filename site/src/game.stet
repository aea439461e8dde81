// The scene or routine that's being played, and the stack as the player has it.
import ./picture
import ./rules/act { Act }
import ./rules/draft { Draft }
import ./rules/levels { Level }
import ./rules/moments { Cue, MomentNumber, cue_at, nearest_cue }
import ./rules/performance { Glimpse, Performance }
import ./rules/progress { Best }
import ./rules/scenes { Scene }
import ./rules/stack { Stack }
import ./rules/verdict { Verdict }
import ./savings

var draft = first_draft()
pub var moment: MomentNumber = 0

// The act as a drag has it so far. The draft only gets it at the end, as one step to undo.
pub var previewed: Act? = none

pub live level = @draft.level
pub live act = @previewed else @draft.act

// A verdict is on the pose on show, or on a whole performance. Any change goes back to posing.
type Phase = posing | performing | judged(Verdict) | performed(Verdict)

var phase = Phase.posing

// The latest performance, as far as it got, until the routine changes.
pub var performance: Performance? = none

pub live is_posing = @phase is :posing
pub live is_performing = @phase is :performing

pub live ruling: Verdict? = match @phase {
  :judged(verdict) | :performed(verdict) => verdict
  :posing | :performing => none
}

// This is none between a routine's poses, and all through a performance. Nobody can be bent then,
// and nobody teeters.
pub live cue: Cue? = if @is_performing { none } else { cue_at(@moment) }

// The pose that a change starts from and replaces. Between poses, only order and sleeves can
// change.
pub live pose = @draft.act.stack(nearest_cue(@moment))

pub live has_fallen = @ruling is some(:tumbled)
pub live can_undo = @draft.can_undo()

// What's saved for the still scene of the pose on show.
pub live best_pose: Stack? = if @cue is none {
  none
} else {
  savings.progress.bests.get(picture.scene)?.stack
}

tested claim if @level is :still(_) { @moment == 0 and @act == Act(picture.stack) }

// A performance is of this routine and these poses, and each moment fares just as it's rehearsed.
tested claim if @performance is some(latest) {
  @level == :moving(latest.routine)
    and latest.act == @act
    and (@moment > latest.moment()
      or latest.played[@moment]
        == Glimpse { is_steady: picture.balance.is_steady(), finding: picture.finding })
}

fn first_draft() -> Draft {
  first = Level.still(savings.progress.unpassed() else Scene.queue)
  Draft(first, savings.starting_act(first))
}

// Shows a pose as part of a gesture that's still going on.
pub fn preview(next: Stack) {
  var revised = if @level is :still(_) { Act(next) } else { @act }
  revised.set(nearest_cue(@moment), next)
  preview_act(revised)
}

fn preview_act(take next: Act) {
  @previewed = next
  drop_stale_performance()
  resume()
}

fn drop_stale_performance() {
  if @performance?.act != @act { @performance = none }
}

pub fn finish_gesture() {
  if @previewed.take() is some(next) { @draft.change(next, @cue) }
}

pub fn cancel_gesture() {
  @previewed = none
  drop_stale_performance()
}

pub fn change(next: Stack) {
  finish_gesture()
  preview(next)
  finish_gesture()
}

pub fn start_over() {
  finish_gesture()
  preview_act(@level.opening())
  finish_gesture()
}

// If the step changed several poses, the nearest of them is shown.
pub fn step_back() {
  finish_gesture()
  (later, shown) = (@act, @moment)
  @draft.step_back()
  drop_stale_performance()
  changed = Cue.all.filter(each => @act.stack(each) != later.stack(each))
  show(changed.min_by(each => (each.moment - shown).abs())?.moment else shown)
}

pub fn show(next: MomentNumber) {
  finish_gesture()
  @moment = next
  resume()
}

// After a performance, all three poses are kept.
pub fn climb_back() {
  finish_gesture()
  if @phase is :performed(_) { return resume() }

  @draft.climb_back(@cue else return)
  drop_stale_performance()
  resume()
}

pub fn topple() {
  finish_gesture()
  @phase = :judged(:tumbled)
}

pub fn face_banker() {
  finish_gesture()
  match @level {
    :still(still) => {
      @phase = :judged(picture.prospect)
      if picture.prospect is :approved(stars) {
        savings.record(still, Best { stars, stack: picture.stack })
      }
    }
    :moving(routine) => follow(Performance(routine, @act))
  }
}

// Plays the next moment, or gives the verdict once the last has been seen.
pub fn play_on() {
  if not @is_performing { return }

  var next = @performance else panic("a change stops a performance before it drops it")
  if next.is_over() { return conclude(next) }

  next.advance()
  follow(next)
}

fn follow(take latest: Performance) {
  @performance = latest
  @moment = latest.moment()
  @phase = :performing
  if latest.has_tumbled() { conclude(latest) }
}

fn conclude(whole: Performance) {
  outcome = whole.outcome()
  @moment = outcome.moment
  @phase = :performed(outcome.verdict)
  if outcome.verdict is :approved(_) { savings.record_routine(whole) }
}

pub fn resume() { @phase = :posing }

pub fn leave() {
  finish_gesture()
  if @phase is not :performed(_) { @draft.leave(@cue) }
}

pub fn enter(next: Level, poses: Act) {
  @draft = Draft(next, poses)
  @performance = none
  show(0)
}
