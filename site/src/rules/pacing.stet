// When the banker speaks. He leaves each remark up for a second, so that it can be read.
import ./remarks { Remark }
import ./verdict { Verdict }

const reading_time = 1s

// What he has before him, and what he'd say of it. `visit` changes whenever a level is opened.
pub data Sight { visit: Int, ruling: Verdict?, remark: Remark? }

// `last` is the last remark that he made, at `began`, and it outlasts a silence.
pub type Speaker { pub readonly saying: Remark?, seen: Sight, last: Remark?, began: MonotonicTime }
  claim @saying is none or @saying == @last
  // He never names any place but the one that differs most in what he has before him.
  claim if @saying is some(said) { @seen.remark?.place == said.place }

pub fn Speaker.new(sight: Sight, now: MonotonicTime) -> Speaker {
  claim result.saying == called_for(sight) and result.began == now and result.seen == sight

  remark = sight.prompts()
  Speaker { saying: remark, seen: sight, last: remark, began: now }
}

// With no coat left to study, he has no remark to make.
fn Sight.prompts(self) -> Remark? {
  if @ruling is some(:tumbled) { none } else { @remark }
}

fn Sight.interrupts(self, earlier: Sight) -> Bool {
  @visit != earlier.visit
    or earlier.ruling is some(:tumbled)
    or (@ruling is not none and @ruling != earlier.ruling)
}

spec fn called_for(sight: Sight) -> Remark? {
  match sight.ruling {
    some(:tumbled) => none
    else => sight.remark
  }
}

spec fn never_waits(before: Sight, after: Sight) -> Bool {
  is_verdict = after.ruling is some(:refused | :approved(_)) and after.ruling != before.ruling
  is_opening = after.visit != before.visit
  has_got_up = before.ruling is some(:tumbled) and after.ruling is not some(:tumbled)
  is_verdict or is_opening or has_got_up
}

pub fn Speaker.look(edit self, sight: Sight, now: MonotonicTime) {
  spec wanted = called_for(sight)
  spec is_urgent = never_waits(old @seen, sight)
  spec is_rested = now - old @began >= 1s
  spec begins = wanted is not none and (is_urgent or (is_rested and wanted != old @last))
  claim @seen == sight
  claim if begins { @saying == wanted and @began == now }
  claim if not begins { @last == old @last and @began == old @began }
  claim if wanted is none or wanted == old @last { @saying == wanted }

  // No remark is snatched away from a reader, and none is out of date when it appears.
  claim if not is_rested and not is_urgent and wanted is not none {
    old @saying is none or @saying == old @saying
  }

  claim @saying == old @saying or @saying == wanted

  remark = sight.prompts()
  is_due = remark != @last and @time_to_wait(now) == 0s
  if remark is not none and (is_due or sight.interrupts(@seen)) {
    @last = remark
    @began = now
  }

  if remark is none or remark == @last { @saying = remark }
  @seen = sight
}

// While he's behind, he has to look again after `time_to_wait`.
pub fn Speaker.is_behind(self) -> Bool {
  claim result == (@saying != called_for(@seen))

  @saying != @seen.prompts()
}

pub fn Speaker.time_to_wait(self, now: MonotonicTime) -> Duration {
  max(reading_time - (now - @began), 0s)
}

pub proof fn he_catches_up_within_a_second(
  speaker: Speaker,
  sight: Sight,
  now: MonotonicTime,
  later: MonotonicTime,
) {
  require speaker.began <= now

  first = after_look(speaker, sight, now)
  claim first.time_to_wait(now) <= 1s
  claim if later - now >= first.time_to_wait(now) {
    after_look(first, sight, later).saying == called_for(sight)
  }
}

spec fn after_look(speaker: Speaker, sight: Sight, now: MonotonicTime) -> Speaker {
  var next = speaker
  next.look(sight, now)
  next
}
