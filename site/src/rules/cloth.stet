// Stretches cloth over a heap of discs, by rolling a ball around the outside of the heap. The cloth
// hugs each disc that the ball touches, and follows the ball's own curve across the hollows.
import math { pi, tau }
import ./shape { Shape }
import ./vector { Vector, at }

// Where three discs touch the ball at once, rounding could make it roll through one of them.
const angle_slack = 1e-7

// Discs that differ by less than this are one disc, which was worked out in two ways.
const distance_slack = 1e-6

pub data Disc { center: Vector, radius: F64 }

fn Disc.top(self) -> Vector { @center + at(0.0, @radius) }

// A row of overlapping discs, which tapers from one radius to another.
pub fn sausage(from: Vector, to: Vector, from_radius: F64, to_radius: F64) -> List<Disc> {
  steps = (from.distance_to(to) / 6.0).ceil().to_int_clamped(1, 100)
  List.filled_by(steps + 1, step => {
    share = F64(step) / F64(steps)
    Disc { center: from.toward(to, share), radius: from_radius + (to_radius - from_radius) * share }
  })
}

// The ball rests on one disc, at an angle that counts anticlockwise in radians.
data Contact { disc: Int, angle: F64 }

// A larger ball makes tauter cloth. The discs have to be in one heap, with no gap that it fits
// through.
pub fn wrap(discs: [Disc], ball: F64) -> Shape {
  highest = discs.find_max_by(disc => disc.top().y) else return Shape([])
  var corners = List<Vector>(), contact = Contact { disc: highest, angle: pi / 2.0 }

  // The edge of a union of n circles has fewer than 6n arcs.
  for step in 0..6 * discs.size {
    disc = discs[contact.disc]
    (next, roll) = next_disc(discs, contact, ball)
    way_home = (pi / 2.0 - contact.angle + angle_slack).floor_mod(tau)

    // The ball may come home on a twin of the disc that it set out from.
    is_at_start = disc.top().distance_to(discs[highest].top()) <= distance_slack
    if step > 0 and is_at_start and way_home <= roll + 2.0 * angle_slack {
      add_arc(edit corners, disc, contact.angle, way_home)
      break
    }

    add_arc(edit corners, disc, contact.angle, roll)
    leaving = contact.angle + roll
    center = disc.center + unit(leaving) * (disc.radius + ball)
    bumped = next else break
    contact = Contact { disc: bumped, angle: angle_of(center - discs[bumped].center) }
    sag = (contact.angle - leaving + pi).floor_mod(tau) - pi
    add_arc(edit corners, Disc { center, radius: ball }, leaving + pi, sag)
  }

  Shape(corners)
}

// The first other disc that the ball bumps into, and how far it rolls to get there.
fn next_disc(discs: [Disc], contact: Contact, ball: F64) -> (Int?, F64) {
  disc = discs[contact.disc]
  own = disc.radius + ball
  var next: Int? = none, shortest = tau
  for index, other in discs {
    (apart, theirs) = (disc.center.distance_to(other.center), other.radius + ball)
    if apart >= own + theirs or apart <= (own - theirs).abs() + distance_slack { continue }

    spread = ((own * own + apart * apart - theirs * theirs) / (2.0 * own * apart)).clamp(-1.0, 1.0)
    bump = angle_of(other.center - disc.center) - spread.acos()
    roll = (bump - contact.angle + angle_slack).floor_mod(tau) - angle_slack
    if roll < shortest { (next, shortest) = (index, roll) }
  }

  (next, shortest)
}

// Adds enough corners to look round, and leaves the arc's end to the arc that follows.
fn add_arc(edit corners: List<Vector>, circle: Disc, start: F64, sweep: F64) {
  steps = (sweep.abs() * circle.radius.sqrt() * 1.1 - 0.01).ceil().to_int_clamped(0, 100)
  for step in 0..steps {
    corners.push(circle.center + unit(start + sweep * F64(step) / F64(steps)) * circle.radius)
  }
}

fn unit(angle: F64) -> Vector { at(angle.cos(), angle.sin()) }
fn angle_of(offset: Vector) -> F64 { offset.y.atan2(offset.x) }
