// When the banker speaks. He leaves each remark up for a second, so that it can be read, unless
// another place becomes the worst. Then he's silent for the rest of that second.
import ./remarks { Remark }
import ./verdict { Verdict }

const reading_time = 1s

// What he has before him, and what he'd say of it. `visit` changes whenever a level is opened.
pub data Sight { visit: Int, ruling: Verdict?, remark: Remark? }

// `last` is the last remark that he made, at `began`. He drops it when another place becomes the
// worst, so whatever he says next is new.
pub type Speaker { pub readonly saying: Remark?, seen: Sight, last: Remark?, began: MonotonicTime }
  claim @saying is none or @saying == @last
  // He never names any place but the one that differs most in what he has before him.
  claim if @saying is some(said) { @seen.remark?.place == said.place }

pub fn Speaker.new(sight: Sight, now: MonotonicTime) -> Speaker {
  claim result.saying == called_for(sight) and result.began == now and result.seen == sight

  remark = sight.prompts()
  Speaker { saying: remark, seen: sight, last: remark, began: now }
}

// With no coat left to study, he has no remark to make.
fn Sight.prompts(self) -> Remark? {
  if @ruling is some(:tumbled) { none } else { @remark }
}

fn Sight.interrupts(self, earlier: Sight) -> Bool {
  @visit != earlier.visit
    or earlier.ruling is some(:tumbled)
    or (@ruling is not none and @ruling != earlier.ruling)
}

spec fn called_for(sight: Sight) -> Remark? {
  match sight.ruling {
    some(:tumbled) => none
    else => sight.remark
  }
}

spec fn never_waits(before: Sight, after: Sight) -> Bool {
  is_verdict = after.ruling is some(:refused | :approved(_)) and after.ruling != before.ruling
  is_opening = after.visit != before.visit
  has_got_up = before.ruling is some(:tumbled) and after.ruling is not some(:tumbled)
  is_verdict or is_opening or has_got_up
}

// Each look is one of four cases, and each has its own claim.
pub fn Speaker.look(edit self, sight: Sight, now: MonotonicTime) {
  spec wanted = called_for(sight)
  spec is_rested = now - old @began >= 1s
  spec may_begin = never_waits(old @seen, sight) or (is_rested and wanted != old @last)
  spec begins = wanted is not none and may_begin
  spec holds_back = wanted is not none and not may_begin
  spec is_same_place = wanted?.place == (old @last)?.place

  // Only beginning a remark starts the second again.
  claim @seen == sight and @began == if begins { now } else { old @began }

  // 1. A new remark begins once his second is up, or at once if it's one that never waits.
  claim if begins { @saying == wanted }

  // 2. Until then, his last one stays up while its place is the worst. After a silence, it comes
  //    back
  // only if it's just what he'd say now.
  claim if holds_back and is_same_place {
    @last == old @last and @saying == if wanted == @last { wanted } else { old @saying }
  }

  // 3. If another place becomes the worst, he falls silent, and whatever he says next is new.
  claim if holds_back and not is_same_place { @saying is none and @last is none }

  // 4. With nothing to remark on, as after a tumble, he's silent at once. That isn't a remark.
  claim if wanted is none { @saying is none and @last == old @last }

  remark = sight.prompts()
  if remark is not none and remark?.place != @last?.place { (@saying, @last) = (none, none) }

  is_due = remark != @last and @time_to_wait(now) == 0s
  if remark is not none and (is_due or sight.interrupts(@seen)) {
    @last = remark
    @began = now
  }

  if remark is none or remark == @last { @saying = remark }
  @seen = sight
}

// While he's behind, he has to look again after `time_to_wait`.
pub fn Speaker.is_behind(self) -> Bool {
  claim result == (@saying != called_for(@seen))

  @saying != @seen.prompts()
}

pub fn Speaker.time_to_wait(self, now: MonotonicTime) -> Duration {
  max(reading_time - (now - @began), 0s)
}

pub proof fn he_catches_up_within_a_second(
  speaker: Speaker,
  sight: Sight,
  now: MonotonicTime,
  later: MonotonicTime,
) {
  require speaker.began <= now

  first = after_look(speaker, sight, now)
  claim first.time_to_wait(now) <= 1s
  claim if later - now >= first.time_to_wait(now) {
    after_look(first, sight, later).saying == called_for(sight)
  }
}

// Whatever he sees in the rest of the second, even the first place again, he says nothing of it.
pub proof fn he_sits_out_the_second(
  speaker: Speaker,
  elsewhere: Sight,
  first: MonotonicTime,
  meanwhile: Sight,
  second: MonotonicTime,
  sight: Sight,
  third: MonotonicTime,
) {
  require speaker.saying is not none and called_for(elsewhere) is not none
  require speaker.saying?.place != elsewhere.remark?.place
  require first - speaker.began < 1s and not never_waits(speaker.seen, elsewhere)
  require second - speaker.began < 1s and not never_waits(elsewhere, meanwhile)
  require third - speaker.began >= 1s and called_for(sight) is not none

  waiting = after_look(after_look(speaker, elsewhere, first), meanwhile, second)
  claim waiting.saying is none
  claim after_look(waiting, sight, third).saying == sight.remark
  claim after_look(waiting, sight, third).began == third
}

spec fn after_look(speaker: Speaker, sight: Sight, now: MonotonicTime) -> Speaker {
  var next = speaker
  next.look(sight, now)
  next
}
