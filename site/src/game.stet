// The scene or routine that's being played, its poses as the player has them, and the moment on
// show.
import ./interview
import ./rules/act { Act }
import ./rules/draft { Draft }
import ./rules/levels { Level }
import ./rules/moments { Cue, MomentNumber, cue_at, nearest_cue }
import ./rules/scenes { Scene }
import ./rules/stack { Stack }
import ./savings

var draft = first_draft()
pub var moment: MomentNumber = 0

// The pose as a drag has it so far. The draft only gets it at the end, as one step to undo.
pub var previewed: Stack? = none

pub live level = @draft.level
pub live act = if @previewed is some(next) { with_pose(next) } else { @draft.act }

// This is none between a routine's poses, and all through a performance. Nobody can be bent then,
// and nobody teeters.
pub live cue: Cue? = if interview.is_performing { none } else { cue_at(@moment) }

// The pose that a change starts from and replaces. Between poses, only order and sleeves can
// change.
pub live pose = @draft.act.stack(nearest_cue(@moment))

pub live can_undo = @draft.can_undo()

fn first_draft() -> Draft {
  first = Level.still(savings.progress.unpassed() else Scene.queue)
  Draft(first, savings.starting_act(first))
}

// A performance moves on by this too, so it doesn't go back to posing.
pub fn show(next: MomentNumber) { @moment = next }

fn with_pose(next: Stack) -> Act { @level.with_pose(@draft.act, nearest_cue(@moment), next) }

// Shows a pose as part of a drag, which ends with `change` or `cancel_preview`.
pub fn preview(next: Stack) {
  @previewed = next
  interview.notice_change(@level, @act)
}

pub fn cancel_preview() { @previewed = none }

// Every change to the draft is made through this, so no preview, verdict or mark outlasts one.
fn revise(make_change: fn(edit Draft)) {
  make_change(edit @draft)
  @previewed = none
  interview.notice_change(@level, @act)
}

// A change stops any performance, so it counts as made on the pose at this moment, if there is one.
fn change_act(next: Act) {
  shown = cue_at(@moment)
  revise(it => it.change(next, shown))
}

pub fn change(next: Stack) { change_act(with_pose(next)) }
pub fn start_over() { change_act(@level.opening()) }

// If the step changed several poses, the nearest of them is shown.
pub fn step_back() {
  (later, shown) = (@act, @moment)
  revise(it => it.step_back())
  changed = Cue.all.filter(each => @act.stack(each) != later.stack(each))
  show(changed.min_by(each => (each.moment - shown).abs())?.moment else shown)
}

// After a performance, all three poses are kept.
pub fn climb_back() {
  if interview.has_performed { return interview.resume() }

  fallen = @cue else return
  revise(it => it.climb_back(fallen))
}

// Here too, all three poses are kept after a performance.
pub fn leave() {
  if interview.has_performed { return }

  shown = @cue
  revise(it => it.leave(shown))
}

pub fn enter(next: Level, poses: Act) {
  revise(it => { it = Draft(next, poses) })
  show(0)
}
