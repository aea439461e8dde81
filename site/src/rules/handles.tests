import ./helpers { is_at, scrambled }
import ./pose { Pose }

const otis_hand = Handle { tier: :middle, part: :hand(:near) }

test "a hand goes where it's pulled" {
  stack = pulled(Stack(), otis_hand, at(30.0, 120.0))
  expect is_at(otis_hand.position(Skeleton(stack)), 30.0, 120.0, within: 0.5)
}

test "a hand that's pulled out of reach points at the spot, with a straight arm" {
  stack = pulled(Stack(), otis_hand, at(500.0, 136.0))
  expect is_at(otis_hand.position(Skeleton(stack)), 48.0, 136.0)
}

test "an elbow that's pulled too far back stops at the nearer limit" {
  elbow = Handle { tier: :middle, part: :elbow(:far) }
  expect pulled(Stack(), elbow, at(-40.0, 140.0)).pose(:middle).angle(:far_shoulder) == -70
  expect pulled(Stack(), elbow, at(-10.0, 180.0)).pose(:middle).angle(:far_shoulder) == 180
}

test "pulling the hips down bends both knees, and leaves the feet planted" {
  stack = pulled(Stack(), Handle { tier: :bottom, part: :hips }, at(-10.0, 45.0))
  body = Skeleton(stack).bottom
  expect is_at(body.hips, -10.0, 45.0, within: 0.5)
  expect is_at(body.far_leg.tip, 0.0, 5.0) and body.near_leg.bend.x > 10.0
}

test "pulling a head leans the child, and leaves the legs where they were" {
  stack = pulled(Stack(), Handle { tier: :top, part: :head }, at(46.0, 193.0))
  expect stack.pose(:top) == Pose(lean: 45, near_leg: (45, 0), far_leg: (45, 0))
}

test "the near hand is picked before the far one behind it, and nothing is picked from afar" {
  skeleton = Skeleton(Stack())
  expect nearest(skeleton, at(0.0, 86.0), 10.0) == otis_hand
  expect nearest(skeleton, at(40.0, 86.0), 10.0) is none
}

test "a hand or a foot can be pulled to wherever its joints could put it" (seed: Int) {
  goal = scrambled(Stack(), seed)
  var start = goal
  for joint in [Joint.near_shoulder, Joint.near_elbow, Joint.near_hip, Joint.near_knee] {
    start.turn(:middle, joint, 0)
  }

  for handle in [otis_hand, Handle { tier: :middle, part: :foot(:near) }] {
    target = handle.position(Skeleton(goal))
    if target.y < ankle_height { continue }
    expect handle.position(Skeleton(pulled(start, handle, target))).distance_to(target) < 1.0
  }
}
