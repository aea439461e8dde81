// Turns angles into positions, in a way that provably stretches nothing and bends nothing amiss.
import ./compass { Direction, cosine, differ_by, direction, sine }
import ./vector { Vector }

pub spec fn are_apart(a: Vector, b: Vector, length: F64) -> Bool {
  opaque
  ((b.x - a.x) * (b.x - a.x) + (b.y - a.y) * (b.y - a.y) - length * length).abs() <= 1e-6
}

pub spec fn is_within(point: Vector, reach: F64) -> Bool {
  point.x.abs() <= reach and point.y.abs() <= reach
}

// A bone, as the offset from its start to its end and the length that it should have.
pub spec data Bone { x: F64, y: F64, length: F64 }

pub spec fn between(start: Vector, end: Vector, length: F64) -> Bone {
  Bone { x: end.x - start.x, y: end.y - start.y, length }
}

spec fn Bone.dot(self, other: Bone) -> F64 { @x * other.x + @y * other.y }

// This is positive if the other bone turns anticlockwise from this one.
pub spec fn Bone.cross(self, other: Bone) -> F64 { @x * other.y - @y * other.x }

// One coordinate of a bone is its share of the bone's length, to within rounding.
spec fn is_share(part: F64, share: F64, length: F64) -> Bool {
  0.0 <= length <= 50.0
    and part.abs() <= 51.0
    and share.abs() <= 1.0
    and (part - share * length).abs() <= 1e-10
}

spec fn Bone.runs(self, way: Direction) -> Bool {
  is_share(@x, way.x, @length) and is_share(@y, way.y, @length)
}

pub spec fn Bone.has_heading(self, heading: Int) -> Bool {
  opaque
  @runs(direction(heading.floor_mod(360)))
}

// The angle from one bone to another, counted anticlockwise, is so many degrees.
pub spec fn is_angle(from: Bone, to: Bone, degrees: Int) -> Bool {
  opaque
  (from.dot(to) - cosine(degrees) * (from.length * to.length)).abs() <= 1e-6
    and (from.cross(to) - sine(degrees) * (from.length * to.length)).abs() <= 1e-6
}

proof fn shares_multiply(a: F64, a_share: F64, a_length: F64, b: F64, b_share: F64, b_length: F64) {
  require is_share(a, a_share, a_length) and is_share(b, b_share, b_length)
  claim (a * b - a_share * b_share * (a_length * b_length)).abs() <= 1e-7
}

proof fn directions_make_an_angle(
  from: Bone,
  to: Bone,
  first: Direction,
  second: Direction,
  angle: Direction,
) {
  require from.runs(first) and to.runs(second) and differ_by(first, second, angle)
  claim (from.dot(to) - -angle.y * (from.length * to.length)).abs() <= 1e-6
  claim (from.cross(to) - angle.x * (from.length * to.length)).abs() <= 1e-6

  shares_multiply(from.x, first.x, from.length, to.x, second.x, to.length)
  shares_multiply(from.y, first.y, from.length, to.y, second.y, to.length)
  shares_multiply(from.x, first.x, from.length, to.y, second.y, to.length)
  shares_multiply(from.y, first.y, from.length, to.x, second.x, to.length)
}

pub proof fn headings_make_an_angle(from: Bone, to: Bone, heading: Int, turn: Int) {
  require from.has_heading(heading) and to.has_heading(heading + turn)
  claim is_angle(from, to, turn)

  (first, second) = (heading.floor_mod(360), (heading + turn).floor_mod(360))
  compass.directions_add_up(first, second)
  prove (second - first).floor_mod(360) == turn.floor_mod(360)
  directions_make_an_angle(
    from,
    to,
    direction(first),
    direction(second),
    direction(turn.floor_mod(360)),
  )
}

pub proof fn turns_the_way_of_its_angle(from: Bone, to: Bone, degrees: Int) {
  require is_angle(from, to, degrees) and -180 < degrees < 180
  require 0.0 <= from.length <= 50.0 and 0.0 <= to.length <= 50.0
  claim if degrees >= 0 { from.cross(to) >= -1e-5 }
  claim if degrees <= 0 { from.cross(to) <= 1e-5 }

  compass.sine_has_the_sign_of(degrees)
}

// Where a bone ends.
pub fn end(start: Vector, heading: Int, length: F64) -> Vector {
  proved require is_within(start, 1000.0) and 0.0 <= length <= 50.0
  claim are_apart(start, result, length)
  claim between(start, result, length).has_heading(heading)
  claim result.x.abs() <= start.x.abs() + 51.0 and result.y.abs() <= start.y.abs() + 51.0

  moved(start, direction(heading.floor_mod(360)), length)
}

fn moved(start: Vector, way: Direction, length: F64) -> Vector {
  proved require is_within(start, 1000.0) and 0.0 <= length <= 50.0
  claim are_apart(start, result, length)
  claim between(start, result, length).runs(way)
  claim result.x.abs() <= start.x.abs() + 51.0 and result.y.abs() <= start.y.abs() + 51.0

  Vector { x: start.x + way.x * length, y: start.y + way.y * length }
}
