import random
import ./pose { Joint }
import ./shape { Shape }
import ./stack { Stack, Tier }
import ./vector { Vector, at }

pub fn is_at(point: Vector, x: F64, y: F64, within: F64 = 0.01) -> Bool {
  point.distance_to(at(x, y)) <= within
}

// Generated angles lean toward small numbers and limits, so this spreads them over whole ranges.
pub fn scrambled(take stack: Stack, seed: Int) -> Stack {
  var dice = random.new(u64.wrap(seed))
  for tier in Tier.all {
    for joint in Joint.all {
      stack.turn(tier, joint, joint.low + dice.below(joint.high - joint.low + 1))
    }
  }

  stack
}

// Moves every joint by up to 10°, as a player does who has nearly got it.
pub fn jiggled(take stack: Stack, seed: Int) -> Stack {
  var dice = random.new(u64.wrap(seed))
  for tier in Tier.all {
    for joint in Joint.all {
      stack.turn(tier, joint, stack.pose(tier).angle(joint) + dice.below(21) - 10)
    }
  }

  stack
}

// Gives one child both sleeves, and lines up the tops of everyone's near and far limbs. The two
// sides' garments then share stretches of edge, which random angles almost never make them do.
pub fn lined_up(take stack: Stack) -> Stack {
  stack.put_in_sleeve(:far, stack.wearer(:near))
  for tier in Tier.all {
    pose = stack.pose(tier)
    stack.turn(tier, :far_shoulder, pose.angle(:near_shoulder))
    stack.turn(tier, :far_hip, pose.angle(:near_hip))
  }

  stack
}

// How many times a shape's edge goes anticlockwise round a point.
pub fn laps(shape: Shape, point: Vector) -> Int {
  var degrees = 0.0
  for index, corner in shape.corners {
    next = shape.corners[(index + 1) % shape.corners.size]
    degrees += ((next - point).heading() - (corner - point).heading() + 180.0).floor_mod(360.0)
      - 180.0
  }

  (degrees / 360.0).round().to_int_clamped()
}
