// Dresses the children. This file is given nothing but the stack, so the coat can't know which
// figure it's meant to look like.
import ./adult { Adult }
import ./cloth { Disc, sausage }
import ./outfit { Outfit, Sleeve, Trouser }
import ./pose { Joint, Side }
import ./scenes { Scene }
import ./skeleton { Body, Limb, Skeleton, head_radius }
import ./stack { Stack, Tier }

// Each of these is a child's own thickness, and then a little more for the cloth.
const trunk_radius = 14.0
const arm_radius = 6.0
const leg_radius = 7.5
const hidden_head_radius = head_radius + 2.0

// The sleeve runs from the coat's seam, just below the top child's shoulders, to its wearer's arm.
spec fn is_sewn_on(worn: Sleeve, side: Side, stack: Stack) -> Bool {
  skeleton = Skeleton(stack)
  seam = skeleton.top.hips.toward(skeleton.top.shoulders, 0.85)
  any wearer in [skeleton.bottom, skeleton.middle, skeleton.top] {
    wearer.child == stack.wearer(side)
      and identical(
        worn,
        Sleeve(seam, if side == :near { wearer.near_arm } else { wearer.far_arm }),
      )
  }
}

pub fn dress(stack: Stack) -> Outfit {
  // The tailor never sees an adult, or any scene's request.
  claim never uses Adult.new
  claim never uses Scene.posture
  claim is_sewn_on(result.near_sleeve, :near, stack) and is_sewn_on(result.far_sleeve, :far, stack)

  skeleton = Skeleton(stack)
  Outfit {
    coat: outfit.coat_over(Tier.all.flat_map(tier => lumps(stack, tier, skeleton.body(tier)))),
    head: outfit.head(skeleton.top.head, skeleton.top.lean),
    hat: outfit.hat(skeleton.top.head, skeleton.top.lean),
    near_sleeve: sleeve(stack, skeleton, :near),
    far_sleeve: sleeve(stack, skeleton, :far),
    near_trouser: Trouser(skeleton.bottom.near_leg),
    far_trouser: Trouser(skeleton.bottom.far_leg),
  }
}

// Who sits where, their angles and the sleeves' wearers settle the whole outfit. Anything else that
// a stack may come to hold, such as a scene or an earlier coat, can make no difference.
pub proof fn the_same_poses_make_the_same_outfit(one: Stack, other: Stack) {
  require every tier in Tier.all { one.child(tier) == other.child(tier) }
  require every tier in Tier.all {
    every joint in Joint.all { one.pose(tier).angle(joint) == other.pose(tier).angle(joint) }
  }

  require every side in Side.all { one.wearer(side) == other.wearer(side) }
  claim identical(dress(one), dress(other))
}

// All of one child that the body of the coat has to cover.
fn lumps(stack: Stack, tier: Tier, body: Body) -> List<Disc> {
  // The coat narrows to a collar, below the one head that shows.
  chest = body.hips.toward(body.shoulders, 0.8)
  var discs = sausage(body.hips, chest, trunk_radius, trunk_radius)
  discs.push(Disc { center: body.shoulders, radius: 9.0 })
  if tier != :top {
    discs.push(Disc { center: body.head, radius: hidden_head_radius })
  }

  for side in Side.all {
    if stack.sleeve_of(tier, side) is none { discs.extend(limb_lumps(body.arm(side), arm_radius)) }
  }

  if tier != :bottom { return discs + limb_lumps(body.near_leg, leg_radius) }

  for leg in [body.near_leg, body.far_leg] {
    discs.extend(sausage(leg.root, leg.bend, trunk_radius, leg_radius) + outfit.hem(leg, 0.15))
  }

  discs
}

fn limb_lumps(limb: Limb, radius: F64) -> List<Disc> {
  sausage(limb.root, limb.bend, radius, radius) + sausage(limb.bend, limb.tip, radius, radius)
}

fn sleeve(stack: Stack, skeleton: Skeleton, side: Side) -> Sleeve {
  wearer = Tier.all.first_where(tier => stack.sleeve_of(tier, side) == side)
    else panic("each sleeve is proved to hold a hand")
  seam = skeleton.top.hips.toward(skeleton.top.shoulders, 0.85)
  Sleeve(seam, skeleton.body(wearer).arm(side))
}
