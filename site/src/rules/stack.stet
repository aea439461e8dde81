// All that the player decides: who sits on whom, how each is posed, and whose hands are in the
// sleeves.
import json { Json }
import ./children { Child }
import ./pose { Joint, Pose, Side }

pub type Tier = bottom | middle | top

// A sleeve is stored as the child who wears it, so it can't be empty or hold two hands. The near
// sleeve takes that child's near hand, and the far sleeve the far one.
pub type Stack { order: [Child; 3], poses: [Pose; 3], near_sleeve: Child, far_sleeve: Child }
  // Nobody is in two places, so all three children are in the coat.
  claim @order[0] != @order[1] and @order[1] != @order[2] and @order[0] != @order[2]

pub Stack is Json

// The children start in order of size, with the top one's hands in the sleeves.
pub fn Stack.new(bottom: Pose = Pose(), middle: Pose = Pose(), top: Pose = Pose()) -> Stack {
  Stack {
    order: [:maud, :otis, :pip],
    poses: [bottom, middle, top],
    near_sleeve: :pip,
    far_sleeve: :pip,
  }
}

pub fn Stack.child(self, tier: Tier) -> Child { @order[Int(tier)] }
pub fn Stack.pose(self, tier: Tier) -> Pose { @poses[Int(tier)] }

pub fn Stack.tier_of(self, child: Child) -> Tier {
  claim @child(result) == child

  if @order[0] == child { :bottom } else if @order[1] == child { :middle } else { :top }
}

pub fn Stack.wearer(self, sleeve: Side) -> Child {
  if sleeve == :near { @near_sleeve } else { @far_sleeve }
}

// The sleeve that a hand is in, or none if it's hidden in the body of the coat.
pub fn Stack.sleeve_of(self, tier: Tier, hand: Side) -> Side? {
  if @wearer(hand) == @child(tier) { hand } else { none }
}

// Of the six hands in the coat, exactly one is in each sleeve.
pub proof fn each_sleeve_holds_one_hand(stack: Stack, sleeve: Side) {
  claim Tier.all.sum(tier => Side.all.count(hand => stack.sleeve_of(tier, hand) == sleeve)) == 1
}

// The hand that was in the sleeve goes back inside the coat.
pub fn Stack.put_in_sleeve(edit self, sleeve: Side, child: Child) {
  claim @wearer(sleeve) == child
  claim every other: Side { other == sleeve or @wearer(other) == old @wearer(other) }
  claim @order == old @order and @poses == old @poses

  if sleeve == :near { @near_sleeve = child } else { @far_sleeve = child }
}

// Moves a child to a tier, and the other two shuffle along. The poses stay with the tiers, so the
// stack keeps roughly its shape.
pub fn Stack.seat(edit self, child: Child, tier: Tier) {
  claim @child(tier) == child
  claim @poses == old @poses and @near_sleeve == old @near_sleeve and @far_sleeve == old @far_sleeve

  (from, to) = (Int(@tier_of(child)), Int(tier))
  if (from - to).abs() == 2 {
    @order.swap(from, 1)
    @order.swap(1, to)
  } else {
    @order.swap(from, to)
  }
}

// The same children are in the same places and the same sleeves.
pub fn have_one_cast(one: Stack, other: Stack) -> Bool {
  claim result
    == ((every tier: Tier { one.child(tier) == other.child(tier) })
      and every side: Side { one.wearer(side) == other.wearer(side) })

  one.order == other.order
    and one.near_sleeve == other.near_sleeve
    and one.far_sleeve == other.far_sleeve
}

// Each place gets the angles that it has in another stack, whoever was in it there.
pub fn Stack.posed_like(self, other: Stack) -> Stack {
  claim have_one_cast(result, self)
  claim every tier: Tier { result.pose(tier) == other.pose(tier) }

  @with_poses(other.poses)
}

// The poses are listed from the bottom up.
pub fn Stack.with_poses(self, poses: [Pose; 3]) -> Stack { Stack { ..self, poses } }

pub fn Stack.turn(edit self, tier: Tier, joint: Joint, degrees: Int) {
  claim @pose(tier).angle(joint) == max(joint.low, min(degrees, joint.high))
  claim every other: Tier { other == tier or @pose(other) == old @pose(other) }

  @poses[Int(tier)].turn(joint, degrees)
}

// A child leans by bending at the hips, so the legs stay where they were for as long as they can.
pub fn Stack.lean(edit self, tier: Tier, degrees: Int) {
  before = @pose(tier)
  @turn(tier, :lean, degrees)
  change = @pose(tier).angle(:lean) - before.angle(:lean)
  for side in Side.all { @turn(tier, side.hip(), before.angle(side.hip()) + change) }
}
