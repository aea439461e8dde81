// One child's pose. It holds only angles, so no pose can change the length of a limb.

import json { Json }

// We watch from the side, so each child has a near arm and leg, and a far one.
pub type Side = near | far

// The angles are in degrees, and all are 0 for a child who stands to attention. A lean, a shoulder
// and a hip count forwards. An elbow and a knee count the way that they fold.
pub table Joint | low: Int | high: Int {
  lean          | -80      | 80
  near_shoulder | -70      | 180
  near_elbow    | 0        | 150
  far_shoulder  | -70      | 180
  far_elbow     | 0        | 150
  near_hip      | -45      | 140
  near_knee     | 0        | 150
  far_hip       | -45      | 140
  far_knee      | 0        | 150
}

pub fn Side.shoulder(self) -> Joint {
  if self == :near { :near_shoulder } else { :far_shoulder }
}

pub fn Side.elbow(self) -> Joint {
  if self == :near { :near_elbow } else { :far_elbow }
}

pub fn Side.hip(self) -> Joint {
  if self == :near { :near_hip } else { :far_hip }
}

pub fn Side.knee(self) -> Joint {
  if self == :near { :near_knee } else { :far_knee }
}

pub type Pose { angles: [Int; 9] }
  // Every joint is within its limits. A saved pose is tested for this as it is read.
  claim every joint in Joint.all { joint.low <= @angles[Int(joint)] <= joint.high }

pub Pose is Json

// Each limb is given as its upper joint's angle and then its lower joint's.
pub fn Pose.new(
  lean: Int = 0,
  near_arm: (Int, Int) = (0, 0),
  far_arm: (Int, Int) = (0, 0),
  near_leg: (Int, Int) = (0, 0),
  far_leg: (Int, Int) = (0, 0),
) -> Pose {
  var pose = Pose { angles: [0; 9] }
  pose.turn(:lean, lean)
  for (side, arm, leg) in [(Side.near, near_arm, near_leg), (Side.far, far_arm, far_leg)] {
    pose.turn(side.shoulder(), arm.0)
    pose.turn(side.elbow(), arm.1)
    pose.turn(side.hip(), leg.0)
    pose.turn(side.knee(), leg.1)
  }

  pose
}

pub fn Pose.angle(self, joint: Joint) -> Int {
  claim joint.low <= result <= joint.high

  @angles[Int(joint)]
}

// Turns one joint to an angle, or as near to it as the joint will go.
pub fn Pose.turn(edit self, joint: Joint, degrees: Int) {
  claim @angle(joint) == max(joint.low, min(degrees, joint.high))
  claim every other: Joint { other == joint or @angle(other) == old @angle(other) }

  @angles[Int(joint)] = degrees.clamp(joint.low, joint.high)
}

// Whatever the table says, no elbow or knee bends backwards or folds through itself.
pub proof fn nobody_gets_hurt(pose: Pose, side: Side) {
  claim 0 <= pose.angle(side.elbow()) < 180
  claim 0 <= pose.angle(side.knee()) < 180
}
