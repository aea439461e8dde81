// The poses that the player is working on in one level, and the ways back to earlier ones.
import extra/undo
import ./act { Act }
import ./levels { Level }
import ./moments { Cue }
import ./pose { Joint }
import ./stack { Stack, Tier, have_one_cast }

// A step of Undo, which began at `before` with `cue` on show. `bent` has the joints that its
// changes bent there, if each bent just the same ones, as when a key nudges a slider.
data Step { before: Act, cue: Cue?, is_one_change: Bool, bent: List<(Tier, Joint)>? }

pub type Draft {
  pub readonly level: Level,
  pub readonly act: Act,
  latest: Step? = none,
  earlier: undo.History<Step>,

  // More changes may join the latest step, since nothing has been undone after it.
  is_open: Bool = false,
}

pub fn Draft.new(level: Level, take act: Act) -> Draft {
  claim not result.is_open

  Draft { level, act, earlier: undo.History<Step>.new() }
}

pub fn Draft.can_undo(self) -> Bool { @latest is not none }

fn Draft.stands(self, cue: Cue) -> Bool { @level.stands(@act.stack(cue)) }

// `cue` is the pose on show, if there is one. A change that topples it is one step with those that
// follow it there, until it stands again. So in a still scene, Undo always goes back to safety.
pub fn Draft.change(edit self, take next: Act, cue: Cue?) {
  if next == @act { return }

  bent = cue.map(shown => joints_bent(@act.stack(shown), next.stack(shown)))
  is_rescue = @is_open and cue is some(shown) and @latest?.cue == cue and not @stands(shown)
  if is_rescue and edit @latest is some(step) {
    step.is_one_change = false
    if step.bent != bent { step.bent = none }
  } else {
    if @latest is some(step) { @earlier.record(step) }
    @latest = Step { before: @act, cue, is_one_change: true, bent }
  }

  @is_open = true
  @act = next
}

fn joints_bent(before: Stack, after: Stack) -> List<(Tier, Joint)> {
  var bent = List<(Tier, Joint)>()
  for tier in Tier.all {
    (from, to) = (before.pose(tier), after.pose(tier))
    for joint in Joint.all {
      if from.angle(joint) != to.angle(joint) { bent.push((tier, joint)) }
    }
  }

  bent
}

pub fn Draft.step_back(edit self) {
  claim if old @can_undo() { not @is_open }

  var step = @latest.take() else return
  @act = step.before
  @is_open = false
  if @earlier.undo(edit step) { @latest = step }
}

// Takes back the move that toppled a pose. If other changes have come since, that pose alone gets
// the last angles that stand, as a step of its own.
pub fn Draft.climb_back(edit self, fallen: Cue) {
  claim @level is :still(_)
    or agree_but_for(fallen, old @act, @act)
    or (old @latest is some(step)
      and step.is_one_change
      and @act == step.before
      and @level.stands(@act.stack(fallen)))

  if @level is :still(_) or @is_toppled_by_last_move(fallen) { return @step_back() }

  var next = copy @act
  next.set(fallen, @last_standing(fallen))
  @is_open = false
  @change(next, fallen)
}

// The latest step is a single move, and the pose stood before it.
fn Draft.is_toppled_by_last_move(self, fallen: Cue) -> Bool {
  step = @latest else return false
  is_nudging = step.bent is not none and agree_but_for(fallen, step.before, @act)
  (step.is_one_change or is_nudging) and @level.stands(step.before.stack(fallen))
}

// The latest angles of a pose that stand with the order as it is now, or else its opening ones.
fn Draft.last_standing(self, cue: Cue) -> Stack {
  claim have_one_cast(result, @act.stack(cue))

  var past = copy self
  while past.can_undo() {
    past.step_back()
    posed = @act.stack(cue).posed_like(past.act.stack(cue))
    if @level.stands(posed) { return posed }
  }

  @act.stack(cue).posed_like(@level.opening().stack(cue))
}

// The act is kept for the next visit, but Undo isn't, so whatever this takes back is gone for good.
// In a routine, that's only ever the one change that has just toppled the pose on show.
pub fn Draft.leave(edit self, shown: Cue?) {
  claim if @level is :moving(_) and not old @is_open { @act == old @act }

  cue = shown else return
  is_just_made = @is_open and @latest is some(step) and step.is_one_change
  if not @stands(cue)
      and (@level is :still(_) or (is_just_made and @is_toppled_by_last_move(cue))) {
    @step_back()
  }
}

// The order, the sleeves and the other two poses are the same.
fn agree_but_for(cue: Cue, one: Act, other: Act) -> Bool {
  claim result == every each: Cue { each == cue or one.stack(each) == other.stack(each) }

  Cue.all.all(each => each == cue or one.stack(each) == other.stack(each))
}

// Whatever came before, getting up changes only the fallen pose, unless it takes back exactly the
// latest change, and that's the one that toppled it.
pub proof fn getting_up_keeps_later_work(draft: Draft, next: Act, shown: Cue?, fallen: Cue) {
  require draft.level is :moving(_) and next != draft.act

  claim if climbed_after_change(draft, next, shown, fallen) returns risen {
    agree_but_for(fallen, next, risen)
      or (risen == draft.act and draft.level.stands(risen.stack(fallen)))
  }
}

fn climbed_after_change(take draft: Draft, next: Act, shown: Cue?, fallen: Cue) -> Act {
  draft.change(next, shown)
  draft.climb_back(fallen)
  draft.act
}

// Leaving changes nothing, unless it takes back exactly the latest change, and that's the one that
// toppled the pose on show.
pub proof fn leaving_keeps_later_work(draft: Draft, next: Act, shown: Cue?, last_shown: Cue?) {
  require draft.level is :moving(_) and next != draft.act

  claim if left_after_change(draft, next, shown, last_shown) returns kept {
    kept == next
      or (kept == draft.act
        and last_shown is some(cue)
        and draft.level.stands(kept.stack(cue))
        and not draft.level.stands(next.stack(cue)))
  }
}

fn left_after_change(take draft: Draft, next: Act, shown: Cue?, last_shown: Cue?) -> Act {
  draft.change(next, shown)
  draft.leave(last_shown)
  draft.act
}
