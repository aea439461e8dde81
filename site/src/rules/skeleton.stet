// Where every joint of every child is, worked out from the stack's angles.
import ./bone { Bone, are_apart, between, headings_make_an_angle, is_angle, is_within }
import ./children { Child }
import ./pose { Joint, Pose, Side }
import ./stack { Stack, Tier }
import ./vector { Vector, at }

pub const head_radius = 11.0
const neck_length = 14.0

// How far an ankle or a knee is above the floor when it rests there.
pub const ankle_height = 5.0

// An arm or a leg: shoulder, elbow and hand, or hip, knee and foot.
pub data Limb { root: Vector, bend: Vector, tip: Vector }

pub data Body {
  child: Child,
  lean: Int,
  hips: Vector,
  shoulders: Vector,
  head: Vector,
  near_arm: Limb,
  far_arm: Limb,
  near_leg: Limb,
  far_leg: Limb,
}

spec fn is_whole(limb: Limb, root: Vector, length: F64) -> Bool {
  identical(limb.root, root)
    and are_apart(limb.root, limb.bend, length)
    and are_apart(limb.bend, limb.tip, length)
}

// Each limb is attached where it belongs, and each bone has the length that this child's has.
pub spec fn is_true_to_size(body: Body, child: Child) -> Bool {
  body.child == child
    and are_apart(body.hips, body.shoulders, child.spine)
    and are_apart(body.shoulders, body.head, neck_length)
    and is_whole(body.near_arm, body.shoulders, child.arm)
    and is_whole(body.far_arm, body.shoulders, child.arm)
    and is_whole(body.near_leg, body.hips, child.leg)
    and is_whole(body.far_leg, body.hips, child.leg)
}

spec fn Body.spine(self) -> Bone { between(@hips, @shoulders, @child.spine) }
spec fn Limb.upper(self, length: F64) -> Bone { between(@root, @bend, length) }
spec fn Limb.lower(self, length: F64) -> Bone { between(@bend, @tip, length) }

// The spine points up, so a limb that hangs beside it is half a turn away.
spec fn is_bent(limb: Limb, length: F64, spine: Bone, swing: Int, fold: Int) -> Bool {
  is_angle(spine, limb.upper(length), swing - 180)
    and is_angle(limb.upper(length), limb.lower(length), fold)
}

// At each joint, the angle between the two bones is the one that the pose has.
pub spec fn is_posed(body: Body, pose: Pose) -> Bool {
  (spine, arm, leg) = (body.spine(), body.child.arm, body.child.leg)
  body.lean == pose.angle(:lean)
    and spine.has_heading(180 - pose.angle(:lean))
    and is_bent(body.near_arm, arm, spine, pose.angle(:near_shoulder), pose.angle(:near_elbow))
    and is_bent(body.far_arm, arm, spine, pose.angle(:far_shoulder), pose.angle(:far_elbow))
    and is_bent(body.near_leg, leg, spine, pose.angle(:near_hip), -pose.angle(:near_knee))
    and is_bent(body.far_leg, leg, spine, pose.angle(:far_hip), -pose.angle(:far_knee))
}

// Judging by their points alone, an elbow only ever folds forwards, and a knee backwards.
pub proof fn nobody_bends_the_wrong_way(body: Body, pose: Pose, side: Side) {
  require is_posed(body, pose)

  spec arm = body.arm(side)
  spec leg = body.leg(side)
  spec child = body.child
  claim arm.upper(child.arm).cross(arm.lower(child.arm)) >= -1e-5
  claim leg.upper(child.leg).cross(leg.lower(child.leg)) <= 1e-5

  bone.turns_the_way_of_its_angle(
    arm.upper(child.arm),
    arm.lower(child.arm),
    pose.angle(side.elbow()),
  )
  bone.turns_the_way_of_its_angle(
    leg.upper(child.leg),
    leg.lower(child.leg),
    -pose.angle(side.knee()),
  )
}

// A rider's hips are 7 cm above the shoulders below, and 2 cm behind them.
spec fn sits_on(rider: Body, carrier: Body) -> Bool {
  rider.hips.x == carrier.shoulders.x - 2.0 and rider.hips.y == carrier.shoulders.y + 7.0
}

spec fn has_headings(limb: Limb, length: F64, heading: Int, fold: Int) -> Bool {
  limb.upper(length).has_heading(heading) and limb.lower(length).has_heading(heading + fold)
}

// The code gives each bone a heading, and this turns those into the angles between them.
proof fn headings_bend_it(
  limb: Limb,
  length: F64,
  spine: Bone,
  up: Int,
  heading: Int,
  swing: Int,
  fold: Int,
) {
  about is_bent(limb, length, spine, swing, fold),
    spine.has_heading(up),
    has_headings(limb, length, heading, fold)

  require spine.has_heading(up) and has_headings(limb, length, heading, fold)
  require heading == up + swing - 180

  claim is_bent(limb, length, spine, swing, fold)

  headings_make_an_angle(spine, limb.upper(length), up, swing - 180)

  // The same holds at the elbow or the knee.
  headings_make_an_angle(limb.upper(length), limb.lower(length), heading, fold)
}

spec fn is_near(limb: Limb, root: Vector) -> Bool {
  limb.bend.y.abs() <= root.y.abs() + 110.0
    and limb.tip.x.abs() <= root.x.abs() + 110.0
    and limb.tip.y.abs() <= root.y.abs() + 110.0
}

fn limb(root: Vector, heading: Int, fold: Int, length: F64) -> Limb {
  proved require is_within(root, 900.0) and 0.0 <= length <= 50.0
  claim is_whole(result, root, length)
  claim has_headings(result, length, heading, fold)
  claim is_near(result, root)

  bend = bone.end(root, heading, length)
  Limb { root, bend, tip: bone.end(bend, heading + fold, length) }
}

fn arm(child: Child, pose: Pose, side: Side, shoulders: Vector) -> Limb {
  proved require is_within(shoulders, 900.0)
  claim is_whole(result, shoulders, child.arm)
  claim has_headings(
    result,
    child.arm,
    pose.angle(side.shoulder()) - pose.angle(:lean),
    pose.angle(side.elbow()),
  )

  heading = pose.angle(side.shoulder()) - pose.angle(:lean)
  limb(shoulders, heading, pose.angle(side.elbow()), child.arm)
}

fn leg(child: Child, pose: Pose, side: Side, hips: Vector) -> Limb {
  proved require is_within(hips, 900.0)
  claim is_whole(result, hips, child.leg)
  claim has_headings(
    result,
    child.leg,
    pose.angle(side.hip()) - pose.angle(:lean),
    -pose.angle(side.knee()),
  )
  claim is_near(result, hips)

  heading = pose.angle(side.hip()) - pose.angle(:lean)
  limb(hips, heading, -pose.angle(side.knee()), child.leg)
}

// A child who carries another ducks their head forward, out of the way.
pub fn Body.new(child: Child, pose: Pose, hips: Vector, is_carrying: Bool = false) -> Body {
  proved require is_within(hips, 800.0)
  claim is_true_to_size(result, child)
  claim is_posed(result, pose) and identical(result.hips, hips)
  claim result.shoulders.x.abs() <= hips.x.abs() + 51.0
  claim result.shoulders.y.abs() <= hips.y.abs() + 51.0

  lean = pose.angle(:lean)
  shoulders = bone.end(hips, 180 - lean, child.spine)
  neck = if is_carrying { 130 - lean / 3 } else { 180 - lean }
  Body {
    child,
    lean,
    hips,
    shoulders,
    head: bone.end(shoulders, neck, neck_length),
    near_arm: arm(child, pose, :near, shoulders),
    far_arm: arm(child, pose, :far, shoulders),
    near_leg: leg(child, pose, :near, hips),
    far_leg: leg(child, pose, :far, hips),
  }
}

pub fn Body.arm(self, side: Side) -> Limb {
  if side == :near { @near_arm } else { @far_arm }
}

pub fn Body.leg(self, side: Side) -> Limb {
  if side == :near { @near_leg } else { @far_leg }
}

pub data Skeleton { bottom: Body, middle: Body, top: Body }

pub fn Skeleton.new(stack: Stack) -> Skeleton {
  claim is_true_to_size(result.bottom, stack.child(:bottom))
  claim is_true_to_size(result.middle, stack.child(:middle))
  claim is_true_to_size(result.top, stack.child(:top))
  claim is_posed(result.bottom, stack.pose(:bottom))
  claim is_posed(result.middle, riding(stack.pose(:middle)))
  claim is_posed(result.top, riding(stack.pose(:top)))
  claim sits_on(result.middle, result.bottom) and sits_on(result.top, result.middle)

  (child, pose) = (stack.child(:bottom), stack.pose(:bottom))
  bottom = Body(child, pose, hips_over_floor(child, pose), is_carrying: true)
  middle = Body(stack.child(:middle), riding(stack.pose(:middle)), seat(bottom), is_carrying: true)
  top = Body(stack.child(:top), riding(stack.pose(:top)), seat(middle))
  Skeleton { bottom, middle, top }
}

pub fn Skeleton.body(self, tier: Tier) -> Body {
  match tier {
    :bottom => @bottom
    :middle => @middle
    :top => @top
  }
}

// The near foot stays at x = 0, and whichever part of the legs is lowest rests on the floor.
fn hips_over_floor(child: Child, pose: Pose) -> Vector {
  claim is_within(result, 200.0)

  near = leg(child, pose, :near, Vector {})
  far = leg(child, pose, :far, Vector {})
  lowest = min(min(min(near.bend.y, near.tip.y), min(far.bend.y, far.tip.y)), 0.0)
  at(-near.tip.x, ankle_height - lowest)
}

fn seat(carrier: Body) -> Vector { at(carrier.shoulders.x - 2.0, carrier.shoulders.y + 7.0) }

// A rider grips with both legs together, so the far one does what the near one does.
pub fn riding(take pose: Pose) -> Pose {
  claim result.angle(:far_hip) == pose.angle(:near_hip)
  claim result.angle(:far_knee) == pose.angle(:near_knee)
  claim every joint: Joint {
    joint is :far_hip | :far_knee or result.angle(joint) == pose.angle(joint)
  }

  pose.turn(:far_hip, pose.angle(:near_hip))
  pose.turn(:far_knee, pose.angle(:near_knee))
  pose
}
