// A closed polygon, which is one piece of a silhouette.
import ./vector { Vector, at }

// A curve's straight sides cut it by up to a millimeter, so two tracings of one curve weave in and
// out of each other by that much. This has to be more.
const margin = 0.2

pub type Shape { pub readonly corners: List<Vector>, low: Vector, high: Vector }

pub fn Shape.new(take corners: List<Vector>) -> Shape {
  var low = at(F64.infinity(), F64.infinity()), high = -low
  for corner in corners {
    low = at(min(low.x, corner.x), min(low.y, corner.y))
    high = at(max(high.x, corner.x), max(high.y, corner.y))
  }

  Shape { corners, low, high }
}

// A point is inside if a ray from it crosses the edge an odd number of times.
pub fn Shape.contains(self, point: Vector) -> Bool {
  if not (@low.x <= point.x <= @high.x and @low.y <= point.y <= @high.y) { return false }

  var is_inside = false, from = @corners.last() else return false
  for to in @corners {
    if (from.y > point.y) != (to.y > point.y) {
      crossing = from.x + (to.x - from.x) * (point.y - from.y) / (to.y - from.y)
      if crossing > point.x { is_inside = not is_inside }
    }

    from = to
  }

  is_inside
}

// Whether a point is inside and clear of the edge.
pub fn Shape.surrounds(self, point: Vector) -> Bool {
  nudges = [at(-margin, 0.0), at(margin, 0.0), at(0.0, -margin), at(0.0, margin)]
  nudges.all(nudge => @contains(point + nudge))
}

// Points at even steps along the edge.
pub fn Shape.dotted(self, spacing: F64) -> List<Vector> {
  var dots = List<Vector>(), ahead = 0.0, from = @corners.last() else return []
  for to in @corners {
    length = from.distance_to(to)
    while ahead < length {
      dots.push(from.toward(to, ahead / length))
      ahead += spacing
    }

    ahead -= length
    from = to
  }

  dots
}
