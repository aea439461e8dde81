// The poses that the player is working on in one level, and the ways back to earlier ones.
import extra/undo
import ./act { Act }
import ./levels { Level }
import ./moments { Cue }
import ./stack { Stack }

pub type Draft {
  pub readonly level: Level,
  pub readonly act: Act,
  history: undo.History<Act>,
  last_changed_at: Cue? = none,
}

pub fn Draft.new(level: Level, take act: Act) -> Draft {
  Draft { level, act, history: undo.History<Act>.new() }
}

pub fn Draft.can_undo(self) -> Bool { @history.can_undo() }

// `cue` is the pose on show, if there is one. A change that topples it is one step with those that
// follow it there, until it stands again. So in a still scene, Undo always goes back to safety.
pub fn Draft.change(edit self, take next: Act, cue: Cue?) {
  if next == @act { return }

  is_rescue =
    cue is some(shown) and @last_changed_at == cue and not @level.stands(@act.stack(shown))
  if not is_rescue { @history.record(@act) }
  @last_changed_at = cue
  @act = next
}

pub fn Draft.step_back(edit self) {
  if @history.undo(edit @act) { @last_changed_at = none }
}

// Takes back the step that toppled a pose. If other steps have come since, that pose alone gets the
// last angles that stand.
pub fn Draft.climb_back(edit self, fallen: Cue) {
  var past = copy @history, earlier = copy @act
  if past.undo(edit earlier) and @level.stands(earlier.stack(fallen)) { return @step_back() }

  var next = copy @act
  next.set(fallen, @last_standing(fallen))
  @change(next, fallen)
}

// The latest angles of a pose that stand with the order as it is now, or else its opening ones.
fn Draft.last_standing(self, cue: Cue) -> Stack {
  var past = copy @history, earlier = copy @act
  while past.undo(edit earlier) {
    posed = @act.stack(cue).posed_like(earlier.stack(cue))
    if @level.stands(posed) { return posed }
  }

  @act.stack(cue).posed_like(@level.opening().stack(cue))
}

// The order, the sleeves and the other two poses are the same.
fn agree_but_for(cue: Cue, one: Act, other: Act) -> Bool {
  claim result == every each: Cue { each == cue or one.stack(each) == other.stack(each) }

  Cue.all.all(each => each == cue or one.stack(each) == other.stack(each))
}

// Whatever came before, getting up changes only the fallen pose, unless it takes back exactly the
// latest change, and that's the one that toppled it.
pub proof fn getting_up_keeps_later_work(draft: Draft, next: Act, shown: Cue?, fallen: Cue) {
  require draft.level is :moving(_) and next != draft.act

  claim if climbed_after_change(draft, next, shown, fallen) returns risen {
    agree_but_for(fallen, next, risen)
      or (risen == draft.act and draft.level.stands(risen.stack(fallen)))
  }
}

fn climbed_after_change(take draft: Draft, next: Act, shown: Cue?, fallen: Cue) -> Act {
  draft.change(next, shown)
  draft.climb_back(fallen)
  draft.act
}
