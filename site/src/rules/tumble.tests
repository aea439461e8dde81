import ./helpers { is_at, scrambled }
import ./pose { Side }

test "everyone starts where they sat, and lands upright on the floor" (start: Stack, seed: Int) {
  stack = scrambled(start, seed)
  for tier in Tier.all {
    expect faller(stack, tier, true, 0.0).hips == Skeleton(stack).body(tier).hips
    landed = faller(stack, tier, true, 1.0)
    expect landed.hips.y.is_near(10.0, 0.01) and landed.spin % 360 == 0
  }
}

test "whatever the pose, no limb jumps as the fall begins" (start: Stack, seed: Int) {
  stack = scrambled(start, seed)
  for tier in Tier.all {
    (seated, falling) = (Skeleton(stack).body(tier), faller(stack, tier, true, 0.0))
    for side in Side.all {
      for (before, after) in [
        (seated.arm(side), falling.body.arm(side)),
        (seated.leg(side), falling.body.leg(side)),
      ] {
        expect is_at(falling.hips + after.bend, before.bend.x, before.bend.y)
        expect is_at(falling.hips + after.tip, before.tip.x, before.tip.y)
      }
    }
  }
}

test "the top child is thrown furthest, the way that the stack was tipping" {
  expect is_at(faller(Stack(), :top, true, 1.0).hips, 84.0, 10.0)
  expect is_at(faller(Stack(), :top, false, 1.0).hips, -92.0, 10.0)
}
