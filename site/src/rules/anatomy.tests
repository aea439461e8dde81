// A model of where each part of an adult is, to check the banker's words against. It knows only
// bones and sides, and nothing of garments or landmarks.
import ./adult { Place, Posture }
import ./vector { Vector, at }

data Bone { from: Vector, to: Vector }

// The heading is in degrees from straight down.
fn Bone.new(from: Vector, heading: Int, length: F64) -> Bone {
  angle = F64(heading).to_radians()
  Bone { from, to: from + at(angle.sin(), -angle.cos()) * length }
}

// How far along the bone a point is, from 0 at its start to 1 at its end.
fn Bone.share(self, point: Vector) -> F64 {
  (way, offset) = (@to - @from, point - @from)
  (way.x * offset.x + way.y * offset.y) / (way.x * way.x + way.y * way.y)
}

fn Bone.distance(self, point: Vector) -> F64 {
  point.distance_to(@from.toward(@to, @share(point).clamp(0.0, 1.0)))
}

// The bones of the spine point up, so the front is on their right.
fn Bone.faces(self, point: Vector) -> Bool {
  (way, offset) = (@to - @from, point - @from)
  way.y * offset.x > way.x * offset.y
}

data Limb { upper: Bone, lower: Bone }

fn Limb.new(root: Vector, headings: (Int, Int), length: F64) -> Limb {
  upper = Bone(root, headings.0, length)
  Limb { upper, lower: Bone(upper.to, headings.1, length) }
}

// Whether someone looking at the adult could give this name to a point on his outline. Neighboring
// parts overlap a little, since nobody could say just where a back becomes a seat.
pub fn could_be_called(place: Place, point: Vector, posture: Posture) -> Bool {
  hips = at(0.0, 5.0) - Limb(Vector {}, posture.near_leg, 45.0).lower.to
  loins = Bone(hips, 180 - posture.waist, 36.0)
  ribs = Bone(loins.to, 180 - posture.chest, 36.0)
  neck = Bone(ribs.to, 180 - posture.neck, 16.0)
  arms =
    [posture.near_arm, posture.far_arm].map(arm => Limb(ribs.from.toward(ribs.to, 0.9), arm, 29.0))
  legs = [posture.near_leg, posture.far_leg].map(leg => Limb(hips, leg, 45.0))
  is_upper = ribs.distance(point) < 26.0 and ribs.share(point) > 0.15
  is_lower = loins.distance(point) < 35.0 and ribs.share(point) < 0.45
  is_sat_on = point.distance_to(hips) < 21.0 and loins.share(point) < -0.45
  match place {
    :hat => point.distance_to(neck.to) < 21.0 and neck.share(point) > 1.25
    :head => point.distance_to(neck.to) < 14.0 and neck.share(point) < 1.45
    :shoulders => is_upper and not ribs.faces(point)
    :chest => is_upper and ribs.faces(point)
    :back => is_lower and loins.share(point) > 0.4 and not loins.faces(point)
    :stomach => is_lower and loins.share(point) > -0.3 and loins.faces(point)
    :seat => is_sat_on
      or (point.distance_to(hips) < 35.0 and loins.share(point) < 0.6 and not loins.faces(point))
    :knees => legs.any(
      leg => leg.upper.distance(point) < 26.0
        and leg.upper.share(point) > 0.15
        and leg.lower.share(point) < 0.35
    )
    :hem => legs.any(leg => leg.lower.distance(point) < 30.0 and 0.1 < leg.lower.share(point) < 0.6)
    :feet => legs.any(leg => leg.lower.distance(point) < 20.0 and leg.lower.share(point) > 0.5)
    :arm => arms.any(arm => min(arm.upper.distance(point), arm.lower.distance(point)) < 11.0)
    :hand => arms.any(arm => point.distance_to(arm.lower.to) < 5.2)
  }
}
