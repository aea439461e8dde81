// The parts that the player can take hold of, and what pulling on each does to the joints.
import ./pose { Joint, Side }
import ./skeleton { Body, Skeleton, ankle_height }
import ./stack { Stack, Tier }
import ./vector { Vector, along, at }

pub type Part = head | hips | elbow(Side) | hand(Side) | knee(Side) | foot(Side)
pub data Handle { tier: Tier, part: Part }

// Near parts come first, so that they win when a far part is right behind them. The stack stands on
// the bottom child's near leg, which is bent by the hips.
pub const all: List<Handle> =
  Tier.all.flat_map(tier => { parts(tier).map(part => Handle { tier, part }) })

fn parts(tier: Tier) -> List<Part> {
  upper: List<Part> = [:head, :hand(:near), :elbow(:near), :hand(:far), :elbow(:far)]
  if tier == :bottom {
    upper + [:hips, :foot(:far), :knee(:far)]
  } else {
    upper + [:foot(:near), :knee(:near)]
  }
}

pub fn Handle.position(self, skeleton: Skeleton) -> Vector {
  body = skeleton.body(@tier)
  match @part {
    :head => body.head
    :hips => body.hips
    :elbow(side) => body.arm(side).bend
    :hand(side) => body.arm(side).tip
    :knee(side) => body.leg(side).bend
    :foot(side) => body.leg(side).tip
  }
}

// Such as "Otis's far elbow".
pub fn Handle.label(self, stack: Stack) -> Text {
  is_riding = @tier != :bottom
  part: Text = match @part {
    :head => "head"
    :hips => "bottom"
    :elbow(side) => "{side.name} elbow"
    :hand(side) => "{side.name} hand"
    :knee(_) => if is_riding { "knees" } else { "far knee" }
    :foot(_) => if is_riding { "feet" } else { "far foot" }
  }

  "{stack.child(@tier).title}’s {part}"
}

pub fn nearest(skeleton: Skeleton, point: Vector, reach: F64) -> Handle? {
  handle = try all.min_by(handle => handle.position(skeleton).distance_to(point))
  if handle.position(skeleton).distance_to(point) <= reach { handle } else { none }
}

// The stack with one part pulled as near to a point as its bones and joints allow.
pub fn pulled(take stack: Stack, handle: Handle, target: Vector) -> Stack {
  tier = handle.tier
  body = Skeleton(stack).body(tier)
  above_floor = at(target.x, max(target.y, ankle_height))
  match handle.part {
    :head => lean(edit stack, tier, target)
    :elbow(side) => swing(edit stack, tier, side.shoulder(), target - body.shoulders)
    :knee(side) => swing(edit stack, tier, side.hip(), above_floor - body.hips)
    :hand(side) => reach(edit stack, tier, arm_hinges(body, side), target - body.shoulders)
    :foot(side) => reach(edit stack, tier, leg_hinges(body, side), above_floor - body.hips)
    :hips => for side in Side.all {
      reach(edit stack, tier, leg_hinges(body, side), body.leg(side).tip - above_floor)
    }
  }

  stack
}

// Once the legs have to follow a lean, the hips move too. No formula covers that, so this tries
// every angle.
fn lean(edit stack: Stack, tier: Tier, target: Vector) {
  start = stack
  var least = F64.infinity()
  for degrees in Joint.lean.low..=Joint.lean.high {
    var leaning = start
    leaning.lean(tier, degrees)
    miss = Skeleton(leaning).body(tier).head.distance_to(target)
    if miss < least { (stack, least) = (leaning, miss) }
  }
}

// Points a limb's upper bone along an offset.
fn swing(edit stack: Stack, tier: Tier, joint: Joint, offset: Vector) {
  turn_toward(edit stack, tier, joint, offset.heading() + F64(stack.pose(tier).angle(:lean)))
}

// `sense` is 1 for a limb that folds forwards, and -1 for one that folds backwards.
data Hinges { upper: Joint, lower: Joint, length: F64, sense: F64 }

fn arm_hinges(body: Body, side: Side) -> Hinges {
  Hinges { upper: side.shoulder(), lower: side.elbow(), length: body.child.arm, sense: 1.0 }
}

fn leg_hinges(body: Body, side: Side) -> Hinges {
  Hinges { upper: side.hip(), lower: side.knee(), length: body.child.leg, sense: -1.0 }
}

// Puts a limb's tip at an offset from its root. The two bones and the offset make an isosceles
// triangle. If the upper joint stops short, the lower bone still points at the target.
fn reach(edit stack: Stack, tier: Tier, limb: Hinges, offset: Vector) {
  tilt = F64(stack.pose(tier).angle(:lean))
  spread = min(offset.length() / (2.0 * limb.length), 1.0).acos().to_degrees()
  turn_toward(edit stack, tier, limb.upper, offset.heading() - limb.sense * spread + tilt)

  heading = F64(stack.pose(tier).angle(limb.upper)) - tilt
  rest = offset - along(heading, limb.length)
  turn_toward(edit stack, tier, limb.lower, limb.sense * (rest.heading() - heading))
}

// Angles repeat every full turn. Taking the one that's closest to the middle of the joint's range
// makes an angle that's out of range stop at the nearer limit.
fn turn_toward(edit stack: Stack, tier: Tier, joint: Joint, degrees: F64) {
  middle = F64(joint.low + joint.high) / 2.0
  closest = middle + (degrees - middle + 180.0).floor_mod(360.0) - 180.0
  stack.turn(tier, joint, closest.round().to_int_clamped(-720, 720))
}
