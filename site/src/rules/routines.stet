// The second interview, in which the adult moves through three scenes' figures.
import ./act { Act }
import ./adult { Posture }
import ./moments { Cue, MomentNumber, angle_at, moves_evenly }
import ./scenes { Scene }

pub table Routine | title: Str      | request: Str {
  greeting        | "The greeting"  | "Wait your turn, shake hands and bow, all as the same person."
  signature       | "The signature" | "Stand, swear the oath and reach for the pen, without a wobble."
  getaway         | "The getaway"   | "Finish your bow, straighten up and leave. Do not run."
}

pub table Routine.scene(self, cue: Cue) -> Scene {
  :greeting  | :start  => :queue
  :greeting  | :middle => :handshake
  :greeting  | :finish => :bow
  :signature | :start  => :queue
  :signature | :middle => :oath
  :signature | :finish => :pen
  :getaway   | :start  => :bow
  :getaway   | :middle => :queue
  :getaway   | :finish => :exit
}

pub table Routine.hint(self) -> Str {
  :greeting  => "Give Otis the near sleeve. A straight arm swings out between poses, so bend his and Maud’s."
  :signature => "Put Otis on top with the near sleeve. Fold Maud’s near elbow, or she’ll wave on the way to the oath."
  :getaway   => "Give Otis the near sleeve, and keep Maud’s near elbow folded in all three poses."
}

pub fn opening() -> Act { Act(Scene.bow.opening()) }

spec fn angles_of(posture: Posture) -> [Int] {
  Posture { waist, chest, neck, near_arm, far_arm, near_leg, far_leg } = posture
  [waist, chest, neck]
    + [near_arm.0, near_arm.1, far_arm.0, far_arm.1]
    + [near_leg.0, near_leg.1, far_leg.0, far_leg.1]
}

pub fn Routine.posture(self, moment: MomentNumber) -> Posture {
  spec start = angles_of(@scene(:start).posture())
  spec middle = angles_of(@scene(:middle).posture())
  spec finish = angles_of(@scene(:finish).posture())
  claim every index in 0..11 {
    moves_evenly(angles_of(result)[index], start[index], middle[index], finish[index], moment)
  }

  Posture {
    waist: @angle(moment, it => it.waist),
    chest: @angle(moment, it => it.chest),
    neck: @angle(moment, it => it.neck),
    near_arm: (@angle(moment, it => it.near_arm.0), @angle(moment, it => it.near_arm.1)),
    far_arm: (@angle(moment, it => it.far_arm.0), @angle(moment, it => it.far_arm.1)),
    near_leg: (@angle(moment, it => it.near_leg.0), @angle(moment, it => it.near_leg.1)),
    far_leg: (@angle(moment, it => it.far_leg.0), @angle(moment, it => it.far_leg.1)),
  }
}

fn Routine.angle(self, moment: MomentNumber, of: fn(Posture) -> Int) -> Int {
  angle_at(
    of(@scene(:start).posture()),
    of(@scene(:middle).posture()),
    of(@scene(:finish).posture()),
    moment,
  )
}
