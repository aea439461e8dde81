// The scene or routine that's being played, and the stack as the player has it.
import ./picture
import ./rules/act { Act }
import ./rules/draft { Draft }
import ./rules/levels { Level }
import ./rules/moments { Cue, MomentNumber, cue_at, nearest_cue }
import ./rules/performance { Glimpse, Performance }
import ./rules/progress { Best }
import ./rules/scenes { Scene }
import ./rules/stack { Stack }
import ./rules/verdict { Verdict }
import ./savings

var draft = first_draft()
pub var moment: MomentNumber = 0

// The pose as a drag has it so far. The draft only gets it at the end, as one step to undo.
pub var previewed: Stack? = none

pub live level = @draft.level
pub live act = if @previewed is some(next) { with_pose(next) } else { @draft.act }

// A verdict is on the pose on show, or on a whole performance. Any change goes back to posing.
type Phase = posing | performing | judged(Verdict) | performed(Verdict)

var phase = Phase.posing

// The latest performance, as far as it got, until the routine changes.
pub var performance: Performance? = none

pub live is_posing = @phase is :posing
pub live is_performing = @phase is :performing

pub live ruling: Verdict? = match @phase {
  :judged(verdict) | :performed(verdict) => verdict
  :posing | :performing => none
}

// This is none between a routine's poses, and all through a performance. Nobody can be bent then,
// and nobody teeters.
pub live cue: Cue? = if @is_performing { none } else { cue_at(@moment) }

// The pose that a change starts from and replaces. Between poses, only order and sleeves can
// change.
pub live pose = @draft.act.stack(nearest_cue(@moment))

pub live has_fallen = @ruling is some(:tumbled)
pub live can_undo = @draft.can_undo()

// What's saved for the still scene of the pose on show.
pub live best_pose: Stack? = if @cue is none {
  none
} else {
  savings.progress.bests.get(picture.scene)?.stack
}

tested claim if @level is :still(_) { @moment == 0 and @act == Act(picture.stack) }

// A performance is of this routine and these poses, and each moment fares just as it's rehearsed.
tested claim if @performance is some(latest) {
  @level == :moving(latest.routine)
    and latest.act == @act
    and (@moment > latest.moment()
      or latest.played[@moment]
        == Glimpse { is_steady: picture.balance.is_steady(), finding: picture.finding })
}

fn first_draft() -> Draft {
  first = Level.still(savings.progress.unpassed() else Scene.queue)
  Draft(first, savings.starting_act(first))
}

fn with_pose(next: Stack) -> Act { @level.with_pose(@draft.act, nearest_cue(@moment), next) }

// Shows a pose as part of a drag, which ends with `change` or `cancel_preview`.
pub fn preview(next: Stack) {
  @previewed = next
  notice_change()
}

pub fn cancel_preview() { @previewed = none }

// Every change to the draft is made through this, so no preview, verdict or mark outlasts one.
fn revise(make_change: fn(edit Draft)) {
  make_change(edit @draft)
  @previewed = none
  notice_change()
}

fn notice_change() {
  if @performance is some(latest) and (latest.act != @act or @level != :moving(latest.routine)) {
    @performance = none
  }

  resume()
}

// A change stops any performance, so it counts as made on the pose at this moment, if there is one.
fn change_act(next: Act) {
  shown = cue_at(@moment)
  revise(it => it.change(next, shown))
}

pub fn change(next: Stack) { change_act(with_pose(next)) }
pub fn start_over() { change_act(@level.opening()) }

// If the step changed several poses, the nearest of them is shown.
pub fn step_back() {
  (later, shown) = (@act, @moment)
  revise(it => it.step_back())
  changed = Cue.all.filter(each => @act.stack(each) != later.stack(each))
  show(changed.min_by(each => (each.moment - shown).abs())?.moment else shown)
}

// After a performance, all three poses are kept.
pub fn climb_back() {
  if @phase is :performed(_) { return resume() }

  fallen = @cue else return
  revise(it => it.climb_back(fallen))
}

pub fn show(next: MomentNumber) { @moment = next }

pub fn topple() { @phase = :judged(:tumbled) }

pub fn face_banker() {
  match @level {
    :still(still) => {
      @phase = :judged(picture.prospect)
      if picture.prospect is :approved(stars) {
        savings.record(still, Best { stars, stack: picture.stack })
      }
    }
    :moving(routine) => follow(Performance(routine, @act))
  }
}

// Plays the next moment, or gives the verdict once the last has been seen.
pub fn play_on() {
  if not @is_performing { return }

  var next = @performance else panic("a change stops a performance before it drops it")
  if next.is_over() { return conclude(next) }

  next.advance()
  follow(next)
}

fn follow(take latest: Performance) {
  @performance = latest
  @moment = latest.moment()
  @phase = :performing
  if latest.has_tumbled() { conclude(latest) }
}

fn conclude(whole: Performance) {
  outcome = whole.outcome()
  @moment = outcome.moment
  @phase = :performed(outcome.verdict)
  if outcome.verdict is :approved(_) { savings.record_routine(whole) }
}

pub fn resume() { @phase = :posing }

pub fn leave() {
  if @phase is :performed(_) { return }

  shown = @cue
  revise(it => it.leave(shown))
}

pub fn enter(next: Level, poses: Act) {
  revise(it => { it = Draft(next, poses) })
  show(0)
}
