// Turns angles into positions, in a way that provably stretches nothing.
import ./vector { Vector, along }

data Direction { x: F64, y: F64 }
  where x.abs() <= 1.0 and y.abs() <= 1.0 and (x * x + y * y - 1.0).abs() <= 1e-12

// The prover can't see into a sine. But this table is made at build time, when each of its entries
// is checked to be one unit long.
const directions: List<Direction> = List.filled_by(360, heading => direction(heading))

fn direction(heading: Int) -> Direction {
  unit = along(F64(heading), 1.0)
  Direction { x: unit.x, y: unit.y }
}

pub spec fn are_apart(a: Vector, b: Vector, length: F64) -> Bool {
  ((b.x - a.x) * (b.x - a.x) + (b.y - a.y) * (b.y - a.y) - length * length).abs() <= 1e-6
}

pub spec fn is_within(point: Vector, reach: F64) -> Bool {
  point.x.abs() <= reach and point.y.abs() <= reach
}

// Where a bone ends.
pub fn end(start: Vector, heading: Int, length: F64) -> Vector {
  proved require is_within(start, 1000.0) and 0.0 <= length <= 50.0
  claim are_apart(start, result, length)
  claim result.x.abs() <= start.x.abs() + 51.0 and result.y.abs() <= start.y.abs() + 51.0

  way = directions[heading.floor_mod(360)]
  Vector { x: start.x + way.x * length, y: start.y + way.y * length }
}
