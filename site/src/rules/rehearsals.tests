// Ways through the routines, as the sliders that a player would set. The constants are the
// greeting's.
import ./act { Act }
import ./moments { Cue }
import ./performance { Performance }
import ./pose { Joint }
import ./routines { Routine }
import ./stack { Tier }

pub type Setting = (Cue, Tier, Joint, Int)

// Each of these poses is within 9 cm, with Otis in the near sleeve, but his hand strays between
// them.
pub const one_star: List<Setting> = [
  (:start, :middle, :near_elbow, 60),
  (:middle, :middle, :near_shoulder, 90),
  (:middle, :middle, :near_elbow, 0),
  (:middle, :top, :lean, 15),
  (:middle, :top, :near_hip, 55),
  (:middle, :top, :near_shoulder, 55),
  (:middle, :top, :near_elbow, 0),
  (:finish, :bottom, :lean, 5),
  (:finish, :bottom, :near_hip, 14),
  (:finish, :bottom, :far_hip, 14),
  (:finish, :middle, :lean, 36),
  (:finish, :middle, :near_hip, 76),
  (:finish, :middle, :near_shoulder, -40),
  (:finish, :top, :lean, 67),
  (:finish, :top, :near_hip, 108),
]

// Each of these goes on from the one before.
pub const two_stars: List<Setting> = [
  (:finish, :middle, :near_shoulder, -30), (:finish, :middle, :near_elbow, 70),
]

pub const arm_raised: List<Setting> = [(:start, :bottom, :near_shoulder, 170)]

// Maud sits on the floor, which she can't get down to without falling.
pub const sitting: List<Setting> = [
  (:middle, :bottom, :near_hip, 90), (:middle, :bottom, :far_hip, 90),
]

pub fn with_settings(take act: Act, settings: [Setting]) -> Act {
  for (cue, tier, joint, degrees) in settings {
    var stack = act.stack(cue)
    stack.turn(tier, joint, degrees)
    act.set(cue, stack)
  }

  act
}

pub fn with_otis_in_sleeve(settings: [Setting]) -> Act {
  var stack = routines.opening().stack(:start)
  stack.put_in_sleeve(:near, :otis)
  with_settings(Act(stack), settings)
}

pub fn performed(routine: Routine, act: Act) -> Performance {
  var performance = Performance(routine, act)
  while not performance.is_over() { performance.advance() }
  performance
}

// What a routine needs for three stars, once each pose has its still scene's answer.
pub fn finishing_touches(routine: Routine) -> List<Setting> {
  match routine {
    :greeting => [
      (:start, :bottom, :near_shoulder, 80),
      (:start, :bottom, :near_elbow, 95),
      (:start, :bottom, :near_hip, 10),
      (:start, :bottom, :near_knee, 10),
      (:start, :middle, :near_elbow, 75),
      (:middle, :bottom, :near_shoulder, -10),
      (:middle, :bottom, :near_elbow, 105),
      (:finish, :middle, :lean, 30),
      (:finish, :middle, :near_shoulder, -30),
      (:finish, :middle, :near_elbow, 70),
    ]
    :signature => [
      (:start, :middle, :lean, -5),
      (:start, :top, :lean, 15),
      (:start, :top, :near_shoulder, 15),
      (:start, :top, :near_elbow, 0),
      (:start, :top, :far_shoulder, -10),
      (:middle, :bottom, :near_shoulder, 0),
      (:middle, :bottom, :near_elbow, 150),
      (:middle, :middle, :lean, 5),
      (:middle, :top, :lean, 10),
      (:middle, :top, :near_shoulder, 80),
      (:middle, :top, :near_elbow, 70),
    ]
    :getaway => [
      (:start, :bottom, :near_elbow, 95),
      (:start, :bottom, :near_hip, 20),
      (:start, :bottom, :near_knee, 5),
      (:middle, :bottom, :near_elbow, 150),
      (:middle, :middle, :near_elbow, 135),
      (:finish, :bottom, :near_elbow, 150),
    ]
  }
}
