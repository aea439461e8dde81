// A routine's 21 moments, and how an angle moves from one of its three poses to the next.

pub const last_moment = 20
pub type MomentNumber = Int where 0 <= it <= last_moment

// Each cue has a pose that the player sets.
pub table Cue | moment: MomentNumber {
  start       | 0
  middle      | 10
  finish      | 20
}

pub fn cue_at(moment: MomentNumber) -> Cue? { Cue.all.first_where(cue => cue.moment == moment) }

pub fn nearest_cue(moment: MomentNumber) -> Cue {
  if moment < 5 { :start } else if moment < 15 { :middle } else { :finish }
}

// Ten times the angle, before it's rounded. Each pose counts for less the further off it is.
spec fn tenths(start: Int, middle: Int, finish: Int, moment: Int) -> Int {
  start * max(10 - moment, 0) + middle * (10 - (moment - 10).abs()) + finish * max(moment - 10, 0)
}

// It's the nearest degree, and a half goes to the greater number.
pub spec fn moves_evenly(angle: Int, start: Int, middle: Int, finish: Int, moment: Int) -> Bool {
  -5 < 10 * angle - tenths(start, middle, finish, moment) <= 5
}

pub fn angle_at(start: Int, middle: Int, finish: Int, moment: MomentNumber) -> Int {
  claim moves_evenly(result, start, middle, finish, moment)

  // Nothing swings past either of the poses that it's between.
  claim if moment <= 10 { min(start, middle) <= result <= max(start, middle) }
  claim if moment >= 10 { min(middle, finish) <= result <= max(middle, finish) }

  (from, to, step) = if moment <= 10 {
    (start, middle, moment)
  } else {
    (middle, finish, moment - 10)
  }

  from + ((to - from) * step + 5).floor_div(10)
}
