import ./helpers { is_at, scrambled }

test "standing straight, each child sits just above the shoulders of the one below" {
  skeleton = Skeleton(Stack())
  expect is_at(skeleton.bottom.near_leg.tip, 0.0, 5.0)
  expect is_at(skeleton.bottom.hips, 0.0, 61.0)
  expect is_at(skeleton.middle.hips, -2.0, 104.0)
  expect is_at(skeleton.top.hips, -4.0, 143.0)
  expect is_at(skeleton.top.head, -4.0, 184.0)
}

test "an elbow folds forwards and a knee folds backwards" {
  body = Body(:otis, Pose(near_arm: (90, 90), far_leg: (90, 90)), at(0.0, 0.0))
  expect is_at(body.near_arm.bend, 25.0, 32.0) and is_at(body.near_arm.tip, 25.0, 57.0)
  expect is_at(body.far_leg.bend, 23.0, 0.0) and is_at(body.far_leg.tip, 23.0, -23.0)
  expect is_at(body.far_arm.tip, 0.0, -18.0) and is_at(body.near_leg.tip, 0.0, -46.0)
}

test "a child who folds both knees kneels" {
  skeleton = Skeleton(Stack(bottom: Pose(near_leg: (0, 100), far_leg: (0, 100))))
  expect skeleton.bottom.near_leg.bend.y.is_near(5.0, 0.01)
}

test "the stack never floats, and its legs never sink into the floor" (stack: Stack, seed: Int) {
  body = Skeleton(scrambled(stack, seed)).bottom
  parts = [body.hips, body.near_leg.bend, body.near_leg.tip, body.far_leg.bend, body.far_leg.tip]
  expect parts.all(part => part.y > 4.99) and parts.any(part => part.y < 5.01)
}
