// A direction for each whole degree. The prover can't see into a sine, so they're put in a table at
// build time, which is then checked for all that the proofs need to know.
import ./vector { along }

pub data Direction { x: F64, y: F64 }
  where x.abs() <= 1.0 and y.abs() <= 1.0 and (x * x + y * y - 1.0).abs() <= 1e-12

const directions: List<Direction> = List.filled_by(360, heading => {
  unit = along(F64(heading), 1.0)
  Direction { x: unit.x, y: unit.y }
})

pub fn direction(heading: Int) -> Direction {
  require 0 <= heading < 360

  directions[heading]
}

pub spec fn sine(degrees: Int) -> F64 { direction(degrees.floor_mod(360)).x }
pub spec fn cosine(degrees: Int) -> F64 { -direction(degrees.floor_mod(360)).y }

// These are the formulas for the sine and the cosine of a difference.
pub fn differ_by(from: Direction, to: Direction, angle: Direction) -> Bool {
  (from.x * to.y - from.y * to.x - angle.x).abs() <= 1e-12
    and (from.x * to.x + from.y * to.y + angle.y).abs() <= 1e-12
}

// Only the true directions start straight down, go once round by way of the front, and add up as
// angles do. The build stops if `checked` can't be made.
data Checked { degrees: Int }
  where degrees == 360
    and direction(0).x == 0.0
    and direction(0).y == -1.0
    and direction(90).x == 1.0
    and every heading in 0..degrees {
      if heading <= 180 { direction(heading).x >= 0.0 } else { direction(heading).x < 0.0 }
    }
    and every from in 0..degrees {
      every to in 0..degrees {
        differ_by(direction(from), direction(to), direction((to - from).floor_mod(360)))
      }
    }

// A lemma learns all of that by naming this. On the table's own type, it would slow every proof.
const checked = Checked { degrees: 360 }

pub proof fn directions_add_up(from: Int, to: Int) {
  require 0 <= from < checked.degrees and 0 <= to < checked.degrees
  claim differ_by(direction(from), direction(to), direction((to - from).floor_mod(360)))
}

pub proof fn sine_has_the_sign_of(degrees: Int) {
  require -180 < degrees < 180 and checked.degrees == 360
  claim if degrees >= 0 { sine(degrees) >= 0.0 }
  claim if degrees <= 0 { sine(degrees) <= 0.0 }
}
