import ./helpers { laps }

fn disc(x: F64, y: F64, radius: F64) -> Disc { Disc { center: at(x, y), radius } }

test "one disc is wrapped in a circle, even if it's given twice" {
  shape = wrap([disc(5.0, 5.0, 10.0), disc(5.0, 5.0, 10.0)], 30.0)
  expect shape.corners.size > 16
  expect shape.corners.all(corner => corner.distance_to(at(5.0, 5.0)).is_near(10.0, 1e-9))
}

test "cloth sags between two discs by as much as the ball does" {
  // The ball's center is 25 from each disc's, so it's 20 above the midpoint, and its edge is 5.
  shape = wrap([disc(-15.0, 0.0, 10.0), disc(15.0, 0.0, 10.0)], 15.0)
  expect shape.contains(at(0.0, 4.8)) and not shape.contains(at(0.0, 5.2))
  expect shape.contains(at(0.0, -4.8)) and not shape.contains(at(0.0, -5.2))
}

test "the ball stops after one lap, even if the highest disc has a twin that differs by rounding" {
  twins = [disc(0.0, 0.0, 5.0), disc(each(-1e-12, 0.0, 1e-12), each(-1e-12, 0.0, 1e-12), 5.0)]
  discs = twins.list() + [disc(-4.0, -6.0, 5.0), disc(4.0, -6.0, 5.0)]
  expect laps(wrap(discs, 20.0), at(0.0, -3.0)) == 1
}

test "no discs need no cloth" { expect wrap([], 30.0).corners.is_empty() }

type Stride = Int where -3 <= it <= 3
type Girth = Int where 1 <= it <= 3

// Strides on a grid make many discs coincide, line up or touch the ball together.
test "cloth covers every disc of a chain" (links: List<(Stride, Stride, Girth)>) {
  var discs = [disc(0.0, 0.0, 5.0)].list(), end = Vector {}
  for (x, y, girth) in links.first_items(12) {
    to = end + at(F64(x), F64(y)) * 6.0
    discs.extend(sausage(end, to, F64(girth) * 4.0, F64(girth) * 4.0))
    end = to
  }

  shape = wrap(discs, 20.0)
  for each in discs {
    expect laps(shape, each.center) == 1
    for eighth in 0..8 {
      expect shape.contains(each.center + unit(F64(eighth) * tau / 8.0) * (each.radius - 0.3))
    }
  }
}
