import ./helpers { laps, scrambled }
import ./pose { Pose }
import ./shape { Shape }
import ./vector { Vector, at }

test "an elbow that sticks out makes a lump, and the cloth stretches up to it" {
  expect not dress(Stack()).coat.contains(at(-25.0, 127.0))
  coat = dress(Stack(middle: Pose(far_arm: (-70, 150)))).coat
  expect coat.contains(at(-30.0, 127.0)) and not coat.contains(at(-33.0, 127.0))
  expect coat.contains(at(-20.0, 119.0))
}

test "an arm in a sleeve leaves the body of the coat alone" {
  var stack = Stack(middle: Pose(near_arm: (90, 0)))
  hand = at(48.0, 136.0)
  expect dress(stack).coat.contains(hand) and not dress(stack).near_sleeve.glove.contains(hand)
  stack.put_in_sleeve(:near, :otis)
  expect dress(stack).near_sleeve.glove.contains(hand) and not dress(stack).coat.contains(hand)
}

test "whatever the pose, each hand is in its sleeve's glove or under the coat" (
  start: Stack,
  seed: Int,
) {
  stack = scrambled(start, seed)
  (skeleton, dressed) = (Skeleton(stack), dress(stack))
  for tier in Tier.all {
    for (side, worn) in [(Side.near, dressed.near_sleeve), (Side.far, dressed.far_sleeve)] {
      arm = skeleton.body(tier).arm(side)
      if stack.wearer(side) == stack.child(tier) {
        expect worn.glove.contains(arm.tip) and worn.cloth.contains(arm.bend)
      } else {
        expect dressed.coat.contains(arm.tip) and dressed.coat.contains(arm.bend)
      }
    }
  }
}

test "a sleeve reaches down from the coat's seam to a child at the bottom" {
  var stack = Stack(bottom: Pose(near_arm: (90, 0)))
  stack.put_in_sleeve(:near, :maud)

  // The seam is 85% of the way up Pip's spine, at (-4, 166), and Maud's elbow is at (20, 97).
  cloth = dress(stack).near_sleeve.cloth
  expect cloth.contains(at(-4.0, 173.5)) and not cloth.contains(at(-4.0, 174.5))
  expect cloth.contains(at(8.0, 131.5)) and cloth.contains(at(20.0, 97.0))
}

fn covers_line(shape: Shape, from: Vector, to: Vector) -> Bool {
  every tenth in 0..=10 { shape.contains(from.toward(to, F64(tenth) / 10.0)) }
}

test "whatever the pose and the wearer, a sleeve is unbroken from the coat's seam to the wrist" (
  start: Stack,
  seed: Int,
) {
  var stack = scrambled(start, seed)
  for tier in Tier.all {
    for side in Side.all { stack.put_in_sleeve(side, stack.child(tier)) }
    (skeleton, dressed) = (Skeleton(stack), dress(stack))
    (top, wearer) = (skeleton.top, skeleton.body(tier))
    seam = top.shoulders.toward(top.hips, 0.15)
    expect dressed.coat.contains(seam)
    for (worn, arm) in [
      (dressed.near_sleeve, wearer.near_arm),
      (dressed.far_sleeve, wearer.far_arm),
    ] {
      expect covers_line(worn.cloth, seam, arm.bend) and covers_line(worn.cloth, arm.root, arm.bend)
      expect covers_line(worn.cloth, arm.bend, arm.bend.toward(arm.tip, 0.8))
    }
  }
}

test "whatever the pose, an arm moves either its sleeve or the coat, and never both" (
  start: Stack,
  seed: Int,
) {
  stack = scrambled(start, seed)
  before = dress(stack)
  for tier in Tier.all {
    for side in Side.all {
      var bent = copy stack
      bent.turn(tier, side.elbow(), (stack.pose(tier).angle(side.elbow()) + 75) % 150)
      after = dress(bent)
      is_sleeved = stack.wearer(side) == stack.child(tier)
      expect (after.near_sleeve != before.near_sleeve) == (is_sleeved and side == :near)
      expect (after.far_sleeve != before.far_sleeve) == (is_sleeved and side == :far)
      if is_sleeved { expect after.coat == before.coat }
    }
  }
}

test "whatever the pose, the coat hides two heads and the riders' legs" (start: Stack, seed: Int) {
  stack = scrambled(start, seed)
  Skeleton { bottom, middle, top } = Skeleton(stack)
  coat = dress(stack).coat
  for head in [bottom.head, middle.head] {
    expect outfit.circle(head, head_radius).corners.all(corner => coat.contains(corner))
  }

  for body in [bottom, middle, top] { expect covers_line(coat, body.hips, body.shoulders) }

  for leg in [middle.near_leg, middle.far_leg, top.near_leg, top.far_leg] {
    expect coat.contains(leg.root) and coat.contains(leg.bend) and coat.contains(leg.tip)
  }
}

// An elbow's disc is given once for each bone, and the two differ by rounding.
test "a sleeve goes round once when its elbow is its highest point" {
  for shoulder in 140..=180 {
    stack = Stack(top: Pose(near_arm: (shoulder, 130)))
    (cloth, elbow) = (dress(stack).near_sleeve.cloth, Skeleton(stack).top.near_arm.bend)
    expect laps(cloth, elbow) == 1 and cloth.contains(elbow)
  }
}

test "the coat goes round once when a hidden elbow is its highest point" {
  var stack = Stack(
    bottom: Pose(
      lean: 30,
      near_arm: (-30, 60),
      far_arm: (105, 105),
      near_leg: (-15, 105),
      far_leg: (45, 30),
    ),
    middle: Pose(lean: -60, near_arm: (15, 60), far_arm: (105, 30), near_leg: (0, 105)),
    top: Pose(lean: -45, near_arm: (135, 105), far_arm: (75, 120), near_leg: (60, 60)),
  )
  stack.seat(:otis, :bottom)
  for side in Side.all { stack.put_in_sleeve(side, :maud) }
  (coat, hips) = (dress(stack).coat, Skeleton(stack).top.hips)
  expect laps(coat, hips) == 1 and coat.contains(hips)
}
