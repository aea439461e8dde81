// Whether the stack stays up. Each child has to keep their own weight and their riders' over what
// holds them: the shoulders below, or for the bottom child, the feet and any chair.
import ./pose { Side }
import ./skeleton { Body, Skeleton, ankle_height }
import ./stack { Tier }
import ./vector { Vector }

// How far Father's shoes reach behind the ankle and in front of it.
const heel = 9.0
const toe = 17.0

// A foot that's this close to the floor can take weight on tiptoe.
const tiptoe = 6.0

pub data Span { left: F64, right: F64 }
pub data Chair { seat: Span, height: F64 }

// The weight of one tier and all above it, and the support that it has to stay over.
pub data Load { tier: Tier, center: Vector, support: Span }

// This is 0 over the middle of the support, -1 over its back edge and 1 over its front edge.
pub fn Load.tilt(self) -> F64 {
  (2.0 * @center.x - @support.left - @support.right) / (@support.right - @support.left)
}

pub fn Load.is_held(self) -> Bool { @support.left <= @center.x <= @support.right }

pub data Balance { bottom: Load, middle: Load, top: Load }

// A rider's support is the shoulders below, as far out as that child can grip.
spec fn is_gripped_by(load: Load, carrier: Body) -> Bool {
  (x, grip) = (carrier.shoulders.x, carrier.child.grip)
  identical(load.support, Span { left: x - grip, right: x + grip })
}

pub fn Balance.new(skeleton: Skeleton, chair: Chair?) -> Balance {
  claim is_gripped_by(result.middle, skeleton.bottom) and is_gripped_by(result.top, skeleton.middle)

  Skeleton { bottom, middle, top } = skeleton
  Balance {
    bottom: Load {
      tier: :bottom,
      center: center_of_mass([bottom, middle, top]),
      support: footing(bottom, chair),
    },
    middle: Load { tier: :middle, center: center_of_mass([middle, top]), support: grip(bottom) },
    top: Load { tier: :top, center: center_of_mass([top]), support: grip(middle) },
  }
}

pub fn Balance.is_steady(self) -> Bool {
  claim result == every load in [@bottom, @middle, @top] {
    load.support.left <= load.center.x <= load.support.right
  }

  @bottom.is_held() and @middle.is_held() and @top.is_held()
}

// The load that's nearest to falling, or furthest past it.
pub fn Balance.shakiest(self) -> Load {
  var shakiest = @bottom
  for load in [@middle, @top] {
    if load.tilt().abs() > shakiest.tilt().abs() { shakiest = load }
  }

  shakiest
}

fn center_of_mass(bodies: [Body]) -> Vector {
  var moment = Vector {}
  for body in bodies { moment += own_center(body) * body.child.kilograms }
  moment / bodies.sum(body => body.child.kilograms)
}

// The trunk is 48% of a child's weight, the head 12%, each arm 6% and each leg 14%.
fn own_center(body: Body) -> Vector {
  var center = body.hips.toward(body.shoulders, 0.5) * 0.48 + body.head * 0.12
  for side in Side.all {
    for (limb, share) in [(body.arm(side), 0.06), (body.leg(side), 0.14)] {
      center += (limb.root + limb.bend * 2.0 + limb.tip) * (share / 4.0)
    }
  }

  center
}

fn grip(carrier: Body) -> Span {
  x = carrier.shoulders.x
  Span { left: x - carrier.child.grip, right: x + carrier.child.grip }
}

// The stretch between the outermost things that the bottom child rests on.
fn footing(body: Body, chair: Chair?) -> Span {
  var span = Span { left: F64.infinity(), right: -F64.infinity() }
  for part in [
    body.hips,
    body.near_leg.bend,
    body.near_leg.tip,
    body.far_leg.bend,
    body.far_leg.tip,
  ] {
    if part.y <= ankle_height + tiptoe { span.widen(part.x - heel, part.x + toe) }
  }

  if chair is some(it) and it.holds(body) { span.widen(it.seat.left, it.seat.right) }

  span
}

fn Span.widen(edit self, left: F64, right: F64) {
  @left = min(@left, left)
  @right = max(@right, right)
}

// A child can sit on the chair, or lie back with their shoulders on it.
fn Chair.holds(self, body: Body) -> Bool {
  @is_under(body.hips) or (body.lean <= -30 and @is_under(body.shoulders))
}

// The cushion is deep, so it takes the weight of anything that's a little above the seat.
fn Chair.is_under(self, part: Vector) -> Bool {
  @seat.left <= part.x <= @seat.right and @height - 10.0 <= part.y <= @height + 40.0
}
