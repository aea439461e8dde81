// A routine as the banker sees it, one moment after another. Nothing here knows the time, so a slow
// device can't make him miss one.
import ./act { Act }
import ./balance { Balance }
import ./disguise { dress }
import ./inspection { Figure, Finding, inspect }
import ./moments { MomentNumber, last_moment }
import ./routines { Routine }
import ./silhouette { Silhouette }
import ./skeleton { Skeleton }
import ./verdict { Verdict, judge }

// How one moment fared.
pub data Glimpse { is_steady: Bool, finding: Finding? }

pub fn Glimpse.new(routine: Routine, act: Act, moment: MomentNumber) -> Glimpse {
  stack = act.at(moment)
  Glimpse {
    is_steady: Balance(Skeleton(stack), none).is_steady(),
    finding: inspect(Silhouette(dress(stack)), Figure(routine.posture(moment))),
  }
}

pub fn Glimpse.centimeters(self) -> Int { @finding?.centimeters() else 0 }
pub fn Glimpse.verdict(self) -> Verdict { judge(@is_steady, @centimeters(), :moving) }

// This is in square millimeters, so gaps are compared before they're rounded.
fn Glimpse.squared_gap(self) -> Int { @finding?.difference.gap().squared() else 0 }

pub type Performance {
  pub readonly routine: Routine,
  pub readonly act: Act,
  pub readonly played: List<Glimpse>,
}
  // The moments are played in order from 0, and none comes after a tumble.
  claim 1 <= @played.size <= 21
  claim every moment in 0..@played.size { @played[moment] == Glimpse(@routine, @act, moment) }
  claim every moment in 0..@played.size - 1 { @played[moment].is_steady }

// It begins with moment 0 played.
pub fn Performance.new(routine: Routine, act: Act) -> Performance {
  claim result.routine == routine and result.act == act and result.moment() == 0

  Performance { routine, act, played: [Glimpse(routine, act, 0)] }
}

// The latest that has been played.
pub fn Performance.moment(self) -> MomentNumber { @played.size - 1 }

pub fn Performance.has_tumbled(self) -> Bool { not @played[@moment()].is_steady }
pub fn Performance.is_over(self) -> Bool { @has_tumbled() or @moment() == last_moment }

pub fn Performance.advance(edit self) {
  require not @is_over()
  claim @moment() == old @moment() + 1 and @routine == old @routine and @act == old @act

  @played.push(Glimpse(@routine, @act, @played.size))
}

// The square of the ruler's length, from its two ends.
spec fn unrounded(glimpse: Glimpse) -> Int {
  finding = glimpse.finding else return 0
  (from, to) = (finding.difference.gap().stray, finding.difference.gap().nearest)
  (from.x - to.x) * (from.x - to.x) + (from.y - to.y) * (from.y - to.y)
}

// The verdict, and the moment that it's about.
pub data Outcome { verdict: Verdict, moment: MomentNumber }

pub fn Performance.outcome(self) -> Outcome {
  require @is_over()

  spec judged = Glimpse(@routine, @act, result.moment)
  claim result.verdict == judge(judged.is_steady, judged.finding?.centimeters() else 0, :moving)

  // A tumble is at the first moment that's off balance, and no other verdict is given if one is.
  claim every moment in 0..result.moment { Glimpse(@routine, @act, moment).is_steady }
  claim (result.verdict is :tumbled)
    == any moment in 0..=20 { not Glimpse(@routine, @act, moment).is_steady }

  // No moment has a wider gap than the one that he judges, and no earlier one has as wide a gap.
  claim result.verdict is :tumbled or every moment in 0..=20 {
    gap = unrounded(Glimpse(@routine, @act, moment))
    if moment < result.moment { gap < unrounded(judged) } else { gap <= unrounded(judged) }
  }

  if @has_tumbled() { return Outcome { verdict: :tumbled, moment: @moment() } }

  moment = @played.find_max_by(glimpse => glimpse.squared_gap()) else panic("moment 0 was played")
  Outcome { verdict: @played[moment].verdict(), moment }
}
