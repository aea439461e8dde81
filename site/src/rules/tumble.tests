import ./helpers { is_at, scrambled }

test "everyone starts where they sat, and lands upright on the floor" (start: Stack, seed: Int) {
  stack = scrambled(start, seed)
  for tier in Tier.all {
    expect faller(stack, tier, true, 0.0).hips == Skeleton(stack).body(tier).hips
    landed = faller(stack, tier, true, 1.0)
    expect landed.hips.y.is_near(10.0, 0.01) and landed.spin % 360 == 0
  }
}

test "the top child is thrown furthest, the way that the stack was tipping" {
  expect is_at(faller(Stack(), :top, true, 1.0).hips, 84.0, 10.0)
  expect is_at(faller(Stack(), :top, false, 1.0).hips, -92.0, 10.0)
}
