// The scene or routine that's being played, and the stack as the player has it.
import ./rules/act { Act }
import ./rules/balance { Balance }
import ./rules/disguise
import ./rules/draft { Draft }
import ./rules/inspection { Figure }
import ./rules/levels { Level }
import ./rules/moments { Cue, MomentNumber, cue_at, nearest_cue }
import ./rules/performance { Glimpse, Performance }
import ./rules/progress { Best }
import ./rules/scenes { Scene }
import ./rules/silhouette { Silhouette }
import ./rules/skeleton { Skeleton }
import ./rules/stack { Stack }
import ./rules/verdict { Verdict, judge }
import ./savings

var draft = first_draft()
pub var moment: MomentNumber = 0

// The act as a drag has it so far. The draft only gets it at the end, as one step to undo.
pub var previewed: Act? = none

pub live level = @draft.level
pub live act = @previewed else @draft.act

// How many times a level has been opened. Applying again may open the one that's already on show.
pub var visits = 0

// A verdict is on the pose on show, or on a whole performance. Any change goes back to posing.
type Phase = posing | performing | judged(Verdict) | performed(Verdict)

var phase = Phase.posing

// The latest performance, as far as it got, until the routine changes.
pub var performance: Performance? = none

// Someone who hasn't yet passed the first scene is told what to do without having to ask.
pub var shows_hint = is_newcomer(@level)

// The poses that each level was left in.
var left_in = Map<Level, Act>()

pub live is_posing = @phase is :posing
pub live is_performing = @phase is :performing

pub live ruling: Verdict? = match @phase {
  :judged(verdict) | :performed(verdict) => verdict
  :posing | :performing => none
}

pub live stack = @act.at(@moment)

// Between two poses, the furniture is that of the nearer one's scene.
pub live scene = @level.scene(nearest_cue(@moment))

// This is none between a routine's poses, and all through a performance. Nobody can be bent then,
// and nobody teeters.
pub live cue: Cue? = if @is_performing { none } else { cue_at(@moment) }

// The pose that a change starts from and replaces. Between poses, only order and sleeves can
// change.
pub live pose = @draft.act.stack(nearest_cue(@moment))

pub live skeleton = Skeleton(@stack)
pub live outfit = disguise.dress(@stack)
pub live silhouette = Silhouette(@outfit)
pub live figure = Figure(@level.posture(@moment))
pub live finding = inspection.inspect(@silhouette, @figure)
pub live gap = @finding?.centimeters() else 0
pub live balance = Balance(@skeleton, @level.chair())
pub live standard = @level.standard()
pub live prospect = judge(@balance.is_steady(), @gap, @standard)
pub live has_fallen = @ruling is some(:tumbled)
pub live can_undo = @draft.can_undo()

// What's saved for the still scene of the pose on show.
pub live best_pose: Stack? = if @cue is none {
  none
} else {
  savings.progress.bests.get(@scene)?.stack
}

// The rules are proved of what they're given. These check, after each event of every test, that
// they're given this stack and this scene, and that a verdict never outlasts its pose.
tested claim @skeleton == Skeleton(@stack) and @outfit == disguise.dress(@stack)
tested claim @finding == inspection.inspect(Silhouette(@outfit), Figure(@level.posture(@moment)))

tested claim if @ruling is some(verdict) {
  verdict == judge(@level.stands(@stack), @finding?.centimeters() else 0, @level.standard())
}

tested claim if @level is :still(_) { @moment == 0 and @act == Act(@stack) }

// A performance is of this routine and these poses, and each moment fares just as it's rehearsed.
tested claim if @performance is some(latest) {
  @level == :moving(latest.routine)
    and latest.act == @act
    and (@moment > latest.moment()
      or latest.played[@moment] == Glimpse { is_steady: @balance.is_steady(), finding: @finding })
}

fn is_newcomer(setting: Level) -> Bool {
  setting == :still(:queue) and savings.progress.stars(:queue) == 0
}

fn first_draft() -> Draft {
  first = Level.still(savings.progress.unpassed() else Scene.queue)
  Draft(first, starting_act(first))
}

// A saved pose may have been edited by hand, so it's only used if it stands.
fn starting_act(setting: Level) -> Act {
  saved = match setting {
    :still(still) => savings.progress.bests.get(still).map(best => Act(best.stack))
    :moving(routine) => savings.progress.routines.get(routine).map(best => best.act)
  }

  best = saved else return setting.opening()
  if Cue.all.all(each => setting.stands(best.stack(each))) { best } else { setting.opening() }
}

// Shows a pose as part of a gesture that's still going on.
pub fn preview(next: Stack) {
  var revised = if @level is :still(_) { Act(next) } else { @act }
  revised.set(nearest_cue(@moment), next)
  preview_act(revised)
}

fn preview_act(take next: Act) {
  @previewed = next
  drop_stale_performance()
  resume()
}

fn drop_stale_performance() {
  if @performance?.act != @act { @performance = none }
}

pub fn finish_gesture() {
  if @previewed.take() is some(next) { @draft.change(next, @cue) }
}

pub fn cancel_gesture() {
  @previewed = none
  drop_stale_performance()
}

pub fn change(next: Stack) {
  finish_gesture()
  preview(next)
  finish_gesture()
}

pub fn start_over() {
  finish_gesture()
  preview_act(@level.opening())
  finish_gesture()
}

// If the step changed several poses, the nearest of them is shown.
pub fn step_back() {
  finish_gesture()
  (later, shown) = (@act, @moment)
  @draft.step_back()
  drop_stale_performance()
  changed = Cue.all.filter(each => @act.stack(each) != later.stack(each))
  show(changed.min_by(each => (each.moment - shown).abs())?.moment else shown)
}

pub fn show(next: MomentNumber) {
  finish_gesture()
  @moment = next
  resume()
}

// After a performance, all three poses are kept.
pub fn climb_back() {
  finish_gesture()
  if @phase is :performed(_) { return resume() }

  @draft.climb_back(@cue else return)
  drop_stale_performance()
  resume()
}

pub fn topple() {
  finish_gesture()
  @phase = :judged(:tumbled)
}

pub fn face_banker() {
  finish_gesture()
  match @level {
    :still(still) => {
      @phase = :judged(@prospect)
      if @prospect is :approved(stars) { savings.record(still, Best { stars, stack: @stack }) }
    }
    :moving(routine) => follow(Performance(routine, @act))
  }
}

// Plays the next moment, or gives the verdict once the last has been seen.
pub fn play_on() {
  if not @is_performing { return }

  var next = @performance else panic("a change stops a performance before it drops it")
  if next.is_over() { return conclude(next) }

  next.advance()
  follow(next)
}

fn follow(take latest: Performance) {
  @performance = latest
  @moment = latest.moment()
  @phase = :performing
  if latest.has_tumbled() { conclude(latest) }
}

fn conclude(whole: Performance) {
  outcome = whole.outcome()
  @moment = outcome.moment
  @phase = :performed(outcome.verdict)
  if outcome.verdict is :approved(_) { savings.record_routine(whole) }
}

pub fn toggle_hint() { @shows_hint = not @shows_hint }

pub fn resume() { @phase = :posing }

pub fn open(next: Level) {
  if next == @level { return }

  finish_gesture()
  if @phase is not :performed(_) { @draft.leave(@cue) }
  @left_in[@level] = @act
  enter(next)
}

pub fn begin_again() {
  savings.forget()
  @left_in.clear()
  enter(:still(:queue))
}

fn enter(next: Level) {
  @draft = Draft(next, @left_in.get(next) else starting_act(next))
  @visits += 1
  @performance = none
  @shows_hint = is_newcomer(next)
  show(0)
}
