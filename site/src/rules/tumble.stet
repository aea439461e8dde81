// Where everyone is, partway through falling out of the coat.
import ./pose { Joint, Pose }
import ./skeleton { Body, Skeleton, is_posed, is_true_to_size, riding }
import ./stack { Stack, Tier }
import ./vector { Vector, at }

// The body's hips are at the origin. It's moved and spun as a whole, in degrees forward.
pub data Faller { body: Body, hips: Vector, spin: Int }

// `progress` runs from 0, in the stack, to 1, on the floor.
pub fn faller(stack: Stack, tier: Tier, is_forward: Bool, progress: F64) -> Faller {
  claim is_true_to_size(result.body, stack.child(tier))
  claim any allowed: Pose { is_posed(result.body, allowed) }

  start = Skeleton(stack).body(tier).hips
  pose = if tier == :bottom { stack.pose(tier) } else { riding(stack.pose(tier)) }
  way = if is_forward { 1 } else { -1 }
  landing = at(F64(way * (Int(tier) - 1) * 62 + way * 26 - 4), 10.0)
  Faller {
    body: Body(stack.child(tier), blend(pose, sprawl(tier), progress), Vector {}),
    hips: thrown(start, landing, progress),
    spin: if tier == :bottom { 0 } else { (progress * 360.0).to_int_clamped(0, 360) * way },
  }
}

// A point on an arc that rises a little, and then drops ever faster.
pub fn thrown(from: Vector, to: Vector, progress: F64) -> Vector {
  drop = from.y - to.y
  from.toward(to, progress) + at(0.0, progress * (1.0 - progress) * (drop + 50.0))
}

table sprawl(tier: Tier) -> Pose {
  :bottom => Pose(lean: -18, near_arm: (-42, 5), far_arm: (-50, 10), near_leg: (70, 0), far_leg: (105, 75))
  :middle => Pose(lean: 6, near_arm: (40, 50), far_arm: (170, 110), near_leg: (125, 70), far_leg: (94, 0))
  :top    => Pose(lean: -12, near_arm: (70, 40), far_arm: (150, 20), near_leg: (76, 0), far_leg: (115, 10))
}

fn blend(take pose: Pose, goal: Pose, share: F64) -> Pose {
  for joint in Joint.all {
    change = F64(goal.angle(joint) - pose.angle(joint)) * share
    pose.turn(joint, pose.angle(joint) + change.to_int_clamped(-360, 360))
  }

  pose
}
