import ./helpers { scrambled }
import ./pose { Pose }
import ./vector { at }

test "an elbow that sticks out makes a lump, and the cloth stretches up to it" {
  expect not dress(Stack()).coat.contains(at(-25.0, 127.0))
  coat = dress(Stack(middle: Pose(far_arm: (-70, 150)))).coat
  expect coat.contains(at(-30.0, 127.0)) and not coat.contains(at(-33.0, 127.0))
  expect coat.contains(at(-20.0, 119.0))
}

test "an arm in a sleeve leaves the body of the coat alone" {
  var stack = Stack(middle: Pose(near_arm: (90, 0)))
  hand = at(48.0, 136.0)
  expect dress(stack).coat.contains(hand) and not dress(stack).near_sleeve.glove.contains(hand)
  stack.put_in_sleeve(:near, :otis)
  expect dress(stack).near_sleeve.glove.contains(hand) and not dress(stack).coat.contains(hand)
}

test "whatever the pose, each hand is in its sleeve's glove or under the coat" (
  start: Stack,
  seed: Int,
) {
  stack = scrambled(start, seed)
  (skeleton, dressed) = (Skeleton(stack), dress(stack))
  for tier in Tier.all {
    for (side, worn) in [(Side.near, dressed.near_sleeve), (Side.far, dressed.far_sleeve)] {
      arm = skeleton.body(tier).arm(side)
      if stack.wearer(side) == stack.child(tier) {
        expect worn.glove.contains(arm.tip) and worn.cloth.contains(arm.bend)
      } else {
        expect dressed.coat.contains(arm.tip) and dressed.coat.contains(arm.bend)
      }
    }
  }
}

test "whatever the pose, the coat hides two heads and the riders' legs" (start: Stack, seed: Int) {
  stack = scrambled(start, seed)
  Skeleton { bottom, middle, top } = Skeleton(stack)
  coat = dress(stack).coat
  for head in [bottom.head, middle.head] {
    expect outfit.circle(head, head_radius).corners.all(corner => coat.contains(corner))
  }

  for leg in [middle.near_leg, middle.far_leg, top.near_leg, top.far_leg] {
    expect coat.contains(leg.root) and coat.contains(leg.bend) and coat.contains(leg.tip)
  }
}
