// All that the player decides: who sits on whom, how each is posed, and whose hands are in the
// sleeves.
import ./children { Child }
import ./pose { Joint, Pose, Side }

pub type Tier = bottom | middle | top

// A sleeve is stored as the child who wears it, so it can't be empty or hold two hands. The near
// sleeve takes that child's near hand, and the far sleeve the far one.
pub type Stack { order: [Child; 3], poses: [Pose; 3], near_sleeve: Child, far_sleeve: Child }
  // Nobody is in two places, so all three children are in the coat.
  claim @order[0] != @order[1] and @order[1] != @order[2] and @order[0] != @order[2]

// The children start in order of size, with the top one's hands in the sleeves.
pub fn Stack.new(bottom: Pose = Pose(), middle: Pose = Pose(), top: Pose = Pose()) -> Stack {
  Stack {
    order: [:maud, :otis, :pip],
    poses: [bottom, middle, top],
    near_sleeve: :pip,
    far_sleeve: :pip,
  }
}

pub fn Stack.child(self, tier: Tier) -> Child { @order[Int(tier)] }
pub fn Stack.pose(self, tier: Tier) -> Pose { @poses[Int(tier)] }

pub fn Stack.wearer(self, sleeve: Side) -> Child {
  if sleeve == :near { @near_sleeve } else { @far_sleeve }
}

// The sleeve that a hand is in, or none if it's hidden in the body of the coat.
pub fn Stack.sleeve_of(self, tier: Tier, hand: Side) -> Side? {
  if @wearer(hand) == @child(tier) { hand } else { none }
}

// Of the six hands in the coat, exactly one is in each sleeve.
pub proof fn each_sleeve_holds_one_hand(stack: Stack, sleeve: Side) {
  claim Tier.all.sum(tier => Side.all.count(hand => stack.sleeve_of(tier, hand) == sleeve)) == 1
}

// The hand that was in the sleeve goes back inside the coat.
pub fn Stack.put_in_sleeve(edit self, sleeve: Side, child: Child) {
  claim @wearer(sleeve) == child
  claim every other: Side { other == sleeve or @wearer(other) == old @wearer(other) }
  claim @order == old @order and @poses == old @poses

  if sleeve == :near { @near_sleeve = child } else { @far_sleeve = child }
}

// Two children trade places, and each takes up the pose that the other had.
pub fn Stack.swap(edit self, first: Tier, second: Tier) {
  claim @child(first) == old @child(second) and @child(second) == old @child(first)
  claim @poses == old @poses

  @order.swap(Int(first), Int(second))
}

pub fn Stack.turn(edit self, tier: Tier, joint: Joint, degrees: Int) {
  @poses[Int(tier)].turn(joint, degrees)
}
