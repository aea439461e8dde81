// The poses that the player is working on in one level, and the ways back to earlier ones.
import extra/undo
import ./act { Act }
import ./levels { Level }
import ./moments { Cue }
import ./pose { Joint }
import ./stack { Stack, Tier, have_one_cast }

type Joints = List<(Tier, Joint)>

// What the player did in one step of Undo. `bent` has the joints that it bent on the pose on show.
type Move =
  | one_change(bent: Joints)
  // Each of several changes bent just the same joints, as when a key nudges a slider.
  | nudges(bent: Joints)
  | mixed_changes

fn Move.followed_by(self, take next: Joints) -> Move {
  match self {
    :one_change(bent) | :nudges(bent) if bent == next => :nudges(next)
    else => :mixed_changes
  }
}

// A step of Undo, which began at `before` with `cue` on show.
data Step { before: Act, cue: Cue?, move: Move }

pub type Draft {
  pub readonly level: Level,
  pub readonly act: Act,

  // A History can only push and pop. The latest step is kept out of it, since changes may still
  // join that one, and getting up and leaving have to look at it.
  latest: Step? = none,
  earlier: undo.History<Step>,

  // The last thing that happened was a change, and not an Undo or the opening of the level.
  has_just_changed: Bool = false,
}

pub fn Draft.new(level: Level, take act: Act) -> Draft {
  claim not result.has_just_changed

  Draft { level, act, earlier: undo.History<Step>.new() }
}

pub fn Draft.can_undo(self) -> Bool { @latest is not none }

fn Draft.stands(self, cue: Cue) -> Bool { @level.stands(@act.stack(cue)) }

// `cue` is the pose on show, if there is one. A change that topples it is one step with those that
// follow it there, until it stands again. So in a still scene, Undo always goes back to safety.
pub fn Draft.change(edit self, take next: Act, cue: Cue?) {
  if next == @act { return }

  is_rescue =
    @has_just_changed and cue is some(shown) and @latest?.cue == cue and not @stands(shown)
  bent = cue.map(shown => joints_bent(@act.stack(shown), next.stack(shown))) else []
  if is_rescue and edit @latest is some(step) {
    step.move = step.move.followed_by(bent)
    @act = next
  } else {
    @begin_step(next, cue, bent)
  }
}

fn Draft.begin_step(edit self, take next: Act, cue: Cue?, take bent: Joints) {
  if @latest is some(step) { @earlier.record(step) }
  @latest = Step { before: @act, cue, move: :one_change(bent) }
  @has_just_changed = true
  @act = next
}

fn joints_bent(before: Stack, after: Stack) -> Joints {
  var bent = List<(Tier, Joint)>()
  for tier in Tier.all {
    (from, to) = (before.pose(tier), after.pose(tier))
    for joint in Joint.all {
      if from.angle(joint) != to.angle(joint) { bent.push((tier, joint)) }
    }
  }

  bent
}

pub fn Draft.step_back(edit self) {
  claim if old @can_undo() { not @has_just_changed }

  var step = @latest.take() else return
  @act = step.before
  @has_just_changed = false
  if @earlier.undo(edit step) { @latest = step }
}

// Getting up and leaving may each take back the step that toppled a pose. In a still scene they
// always do. In a routine, leaving is the stricter, since Undo isn't kept for the next visit, and
// nobody sees what it takes.
type Occasion = getting_up | leaving

fn Draft.takes_back_latest(self, occasion: Occasion, toppled: Cue) -> Bool {
  if @level is :still(_) { return true }

  step = @latest else return false
  may_go = match (occasion, step.move) {
    (:getting_up, :one_change(_)) => true
    (:getting_up, :nudges(_)) => agree_but_for(toppled, step.before, @act)
    (:leaving, :one_change(_)) => @has_just_changed
    (:leaving, :nudges(_)) | (_, :mixed_changes) => false
  }

  may_go and @level.stands(step.before.stack(toppled))
}

// The children have to stand afterward. So if the latest step stays, the fallen pose alone gets the
// last angles that stand, as a step of its own.
pub fn Draft.climb_back(edit self, fallen: Cue) {
  claim @level is :still(_)
    or agree_but_for(fallen, old @act, @act)
    or (old @latest is some(step)
      and step.move is :one_change(_)
      and @act == step.before
      and @level.stands(@act.stack(fallen)))

  if @takes_back_latest(:getting_up, fallen) { return @step_back() }

  var next = copy @act
  next.set(fallen, @last_standing(fallen))
  @begin_step(next, fallen, joints_bent(@act.stack(fallen), next.stack(fallen)))
}

// If the latest step stays, the pose is left off balance.
pub fn Draft.leave(edit self, shown: Cue?) {
  claim if @level is :moving(_) and not old @has_just_changed { @act == old @act }

  cue = shown else return
  if not @stands(cue) and @takes_back_latest(:leaving, cue) { @step_back() }
}

// The latest angles of a pose that stand with the order as it is now, or else its opening ones.
fn Draft.last_standing(self, cue: Cue) -> Stack {
  claim have_one_cast(result, @act.stack(cue))

  var past = copy self
  while past.can_undo() {
    past.step_back()
    posed = @act.stack(cue).posed_like(past.act.stack(cue))
    if @level.stands(posed) { return posed }
  }

  @act.stack(cue).posed_like(@level.opening().stack(cue))
}

// The order, the sleeves and the other two poses are the same.
fn agree_but_for(cue: Cue, one: Act, other: Act) -> Bool {
  claim result == every each: Cue { each == cue or one.stack(each) == other.stack(each) }

  Cue.all.all(each => each == cue or one.stack(each) == other.stack(each))
}

// Whatever came before, getting up changes only the fallen pose, unless it takes back exactly the
// latest change, and that's the one that toppled it.
pub proof fn getting_up_keeps_later_work(draft: Draft, next: Act, shown: Cue?, fallen: Cue) {
  require draft.level is :moving(_) and next != draft.act

  claim if climbed_after_change(draft, next, shown, fallen) returns risen {
    agree_but_for(fallen, next, risen)
      or (risen == draft.act and draft.level.stands(risen.stack(fallen)))
  }
}

fn climbed_after_change(take draft: Draft, next: Act, shown: Cue?, fallen: Cue) -> Act {
  draft.change(next, shown)
  draft.climb_back(fallen)
  draft.act
}

// Leaving changes nothing, unless it takes back exactly the latest change, and that's the one that
// toppled the pose on show.
pub proof fn leaving_keeps_later_work(draft: Draft, next: Act, shown: Cue?, last_shown: Cue?) {
  require draft.level is :moving(_) and next != draft.act

  claim if left_after_change(draft, next, shown, last_shown) returns kept {
    kept == next
      or (kept == draft.act
        and last_shown is some(cue)
        and draft.level.stands(kept.stack(cue))
        and not draft.level.stands(next.stack(cue)))
  }
}

fn left_after_change(take draft: Draft, next: Act, shown: Cue?, last_shown: Cue?) -> Act {
  draft.change(next, shown)
  draft.leave(last_shown)
  draft.act
}
